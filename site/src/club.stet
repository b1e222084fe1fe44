// Club night, when the club counts one heap after another by itself.
import random { Rng }
import ./factors { spacing_of }
import ./field { CartonSize, most_eggs }
import ./floor { Floor }
import ./game { Game }
import ./plan
import ./puzzles { Puzzle, puzzles }

// When the belts stop, the club looks at the board for this many ticks.
const pondering_ticks = 18

const every_size: List<CartonSize> = List.filled_by(29, index => CartonSize(index + 2))

// Three packers could never count the largest heap, so these are the floors with more bays.
const large_plans: List<Text> =
  puzzles.map(puzzle => puzzle.plan).filter(picture => plan.bare_floor(picture).bays().size > 3)

pub fn club_puzzle(round: Int) -> Puzzle {
  Puzzle {
    title: "Club night",
    limit: most_eggs,
    sizes: every_size,
    plan: large_plans[(round + 2) % large_plans.size],
  }
}

// In every second round, the club's first try has a carton that shares a factor with another.
pub type Club { pub readonly first_try: Floor, answer: Floor, still_ticks: Int = 0 }

pub fn Club.new(round: Int, edit rng: Rng) -> Club {
  picture = club_puzzle(round).plan
  loop {
    sizes = rng.sample(every_size, plan.bare_floor(picture).bays().size)
    blunder = sizes[..sizes.size - 1] + [every_size[rng.below(every_size.size)]]
    if is_just_enough(sizes) and is_tempting(blunder) {
      first_try = plan.built_floor(picture, if round % 2 == 1 { blunder } else { sizes })
      return Club { first_try, answer: plan.built_floor(picture, sizes) }
    }
  }
}

// The sizes share no factor and settle any heap, but it takes every one of them.
fn is_just_enough(sizes: [CartonSize]) -> Bool {
  spacing_of(sizes) == product(sizes) >= most_eggs
    and product(sizes[..sizes.size - 1]) <= most_eggs / 2
}

// The sizes look large enough, but are sure to leave several totals lit.
fn is_tempting(sizes: [CartonSize]) -> Bool {
  product(sizes) >= most_eggs
    and spacing_of(sizes) <= most_eggs / 2
    and Set.of(sizes).size == sizes.size
}

fn product(sizes: [CartonSize]) -> Int {
  var total = 1
  for size in sizes { total *= size }
  total
}

// Call this at each tick. It returns true once the club is ready for another heap.
pub fn Club.ponder(edit self, edit game: Game) -> Bool {
  @still_ticks = if game.moves.is_empty() { @still_ticks + 1 } else { 0 }
  if @still_ticks < pondering_ticks { return false }
  if game.answer() is not none { return true }
  game.rebuild(@answer)
  false
}
