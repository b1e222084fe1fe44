import random
import ../field { Clue, Total }
import ../helpers { board_of }
import ../puzzles { puzzles }
import ./layout { Layout }

test "every total has a place of its own on the board, in any window" {
  limit: Total = each(70, 420, 8_000, 100_000)
  (cells, totals) = (Lattice(Layout(each(0.55, 1.2, 2.3)).board, limit), Field(limit))
  for total in 1..=limit {
    expect cells.total_at(cells.position(F32(total)), totals) == total
  }

  expect cells.across(cells.position(F32(limit))) < 1
  expect cells.total_at(vec2(3, 3), totals) is none
}

test "a lit lamp can be picked from nearby" {
  var totals = Field(8_000)
  totals.learn(Clue { size: 29, left_over: 1 })
  totals.learn(Clue { size: 30, left_over: 1 })
  cells = Lattice(Layout(2).board, 8_000)
  expect cells.total_at(cells.position(871) + vec2(0.1, 0), totals) == 871
}

test "a lit lamp can be picked when others are close beside it" {
  var totals = Field(100_000)
  totals.learn(Clue { size: 10, left_over: 1 })
  totals.learn(Clue { size: 21, left_over: 1 })
  cells = Lattice(Layout(1.79).board, 100_000)
  expect cells.total_at(cells.position(99_961), totals) == 99_961
}

test "pointing straight at a lit lamp picks it, whatever the clues and the window" (seed: Int) {
  set_time_limit(5m)
  var rng = random.new(seed)
  puzzle = puzzles[rng.below(puzzles.size)]
  heap = puzzle.draw_total(edit rng)
  totals = board_of(puzzle.limit, heap, rng.sample(puzzle.sizes, 2 + rng.below(2)))
  cells = Lattice(Layout(F32(0.5 + rng.float() * 2)).board, puzzle.limit)
  for total in rng.sample(totals.lit, min(totals.lit.size, 20)) {
    expect cells.total_at(cells.position(F32(total)), totals) == total
  }
}
