import random { Rng }
import ./field { CartonSize, Clue, Field, Total }
import ./floor { Floor }
import ./game { Game }
import ./grid { Heading, Spot, all_spots }
import ./plan

pub const first_packer: Spot = 24
pub const unpacker: Spot = 25
pub const second_packer: Spot = 27
pub const belt_end: Spot = 28
pub const chute: Spot = 35

const two_packers = """
  . . .   .  . .  . . . . .
  . . .   .  . .  . . . . .
  > > P>v U> > P> . . . . .
  . . >   >  ^ .  . . . . .
  . . .   .  . .  . . . . .
  """

// A heap of up to 70 eggs, with a finished line of two packers.
pub fn small_game(total: Total, sizes: [CartonSize]) -> Game {
  Game(plan.built_floor(two_packers, sizes), 70, total)
}

// The board after a heap has been through packers of these sizes.
pub fn board_of(limit: Total, total: Int, sizes: [CartonSize]) -> Field {
  var totals = Field(limit)
  for size in sizes { totals.learn(Clue { size, left_over: total % size }) }
  totals
}

pub fn erase(edit game: Game, spot: Spot) {
  var floor = game.floor
  floor.erase(spot)
  game.rebuild(floor)
}

// Runs the belts until they stop, and returns whether they did. Eggs may circle for ever, so it
// gives up after longer than a pour takes.
pub fn settle(edit game: Game, most_ticks: Int = 200) -> ignorable Bool {
  for _ in 0..most_ticks {
    game.tick()
    if game.moves.is_empty() { return true }
  }

  false
}

pub fn run_until_still(edit game: Game) {
  if not settle(edit game, most_ticks: 1000) { panic("the belts never stopped") }
}

// Breaks or turns a square of the line, or changes its machine.
pub fn meddled(take floor: Floor, sizes: [CartonSize], edit rng: Rng) -> Floor {
  fed = all_spots.filter(spot => floor.is_built(spot))
  spot = fed[rng.below(fed.size)]
  match rng.below(6) {
    0 => floor.erase(spot)
    1 => floor.place(spot, :belt)
    2 => floor.place(spot, :unpacker)
    3 => floor.place(
      floor.bays()[rng.below(floor.bays().size)],
      :packer(sizes[rng.below(sizes.size)]),
    )
    else => floor.link(spot, Heading.all[rng.below(4)])
  }

  floor
}
