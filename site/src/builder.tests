import random
import ./field { Clue }
import ./helpers { run_until_still }

test "in any puzzle, her line ends with the true remainder of each size that was chosen" (
  seed: Int,
) {
  var rng = random.new(seed)
  puzzle = rng.choice(puzzles.puzzles) else panic("there are no puzzles")
  total = if rng.chance(0.25) { puzzle.limit } else { puzzle.draw_total(edit rng) }
  var game = Game(plan.bare_floor(puzzle.plan), puzzle.limit, total)
  line = plan.built_floor(puzzle.plan, puzzle.sizes).route(hopper)
  bays = line.filter(spot => game.floor.bays().has(spot))
  var sizes = List.filled(bays.size, puzzle.sizes[0]), chosen = Set<Int>()

  // Some players choose at every other tick, and some hardly ever.
  eagerness = 0.5 / F64(1 + rng.below(20))
  var hen = start_afresh(edit game, puzzle)
  while hen.spot() is not none {
    var floor = game.floor
    if rng.chance(eagerness) {
      bay = rng.below(bays.size)
      sizes[bay] = puzzle.sizes[rng.below(puzzle.sizes.size)]
      chosen.add(bay)
      floor.place(bays[bay], :packer(sizes[bay]))
      game.rebuild(floor)
    } else if rng.chance(0.01) {
      hen = start_afresh(edit game, puzzle)
    } else {
      hen.work(edit floor)
      game.rebuild(floor)
      game.tick()
    }

    // The scene draws the stock's machines.
    for bay in chosen {
      expect game.stock.stations[bays[bay]].machine == :packer(sizes[bay])
    }
  }

  run_until_still(edit game)
  expect game.field.clues == sizes.map(size => Clue { size, left_over: total % size })
}
