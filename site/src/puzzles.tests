import ./game { Game }
import ./helpers { run_until_still }
import ./plan

fn choices(shelf: [CartonSize], count: Int) -> List<List<CartonSize>> {
  if count == 0 { return [[]] }
  if shelf.is_empty() { return [] }
  choices(shelf[1..], count - 1).map(rest => rest + [shelf[0]]) + choices(shelf[1..], count)
}

// The choices that work for every heap, since no two totals are a multiple of all their sizes
// apart.
fn sure_choices(puzzle: Puzzle, count: Int) -> List<List<CartonSize>> {
  choices(puzzle.sizes, count).filter(sizes => {
    for gap in sizes[0]..puzzle.limit by sizes[0] {
      if sizes.all(size => gap % size == 0) { return false }
    }

    true
  })
}

test "each shelf has one sure choice, which fills the bays and shares no factor" {
  puzzle = puzzles[each(0..puzzles.size)]
  bays = plan.bare_floor(puzzle.plan).bays().size
  expect sure_choices(puzzle, bays - 1).is_empty()

  // The old riddle has to have its sixes, which happen to do the job of its threes as well.
  sure = sure_choices(puzzle, bays).filter(sizes => sizes != [7, 6, 5, 4])
  expect sure.size == 1
  expect sure[0].all(a => sure[0].all(b => a == b or a.gcd(b) == 1))
}

test "each plan carries the whole heap through every bay" {
  puzzle = puzzles[each(0..puzzles.size)]
  var rng = random.new(1)
  total = each(1, puzzle.draw_total(edit rng), puzzle.limit)
  sizes = sure_choices(puzzle, plan.bare_floor(puzzle.plan).bays().size)[0]

  var game = Game(plan.built_floor(puzzle.plan, sizes), puzzle.limit, total)
  run_until_still(edit game)
  expect game.field.clues.map(clue => clue.size) == sizes
  expect game.answer() == total
}

test "each shelf starts with its smallest carton, which is the one that the hen takes" {
  puzzle = puzzles[each(0..puzzles.size)]
  expect puzzle.sizes.min() == puzzle.sizes[0]
}
