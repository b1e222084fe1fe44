// These run the lamps' shader on the CPU, and read back the light of every lamp.
import ../field { CartonSize, Total }
import ../helpers { board_of }
import ./layout { Layout }

fn power(spark: Spark) -> F32 {
  (spark.light.r + spark.light.g + spark.light.b) * spark.radius * spark.radius
}

fn agrees(total: Int, clues: [Clue]) -> Bool {
  clues.all(clue => total % clue.size == clue.left_over)
}

// Draws a frame, in which every total that agrees with the clues has to outshine every one that's
// out. Until its wave has passed, the latest clue puts none out.
fn check_frame(edit lamps: Lamps, totals: Field, aspect: F32, seconds: F32) {
  cells = Lattice(Layout(aspect).board, totals.limit)
  lamps.follow(totals, seconds)
  lamps.shine(cells, lamps.age + 30, 0.015)
  expect lamps.items.size == totals.limit

  settled =
    totals.clues[..if lamps.age > 2 { totals.clues.size } else { max(totals.clues.size - 1, 0) }]
  var faintest_lit: F32 = 1000, brightest_out: F32 = 0, misplaced = 0
  for index, lamp in lamps.items.items() {
    if not (lamp.glow.at == cells.position(F32(index + 1)) and power(lamp.glow) > 0) {
      misplaced += 1
    }

    if agrees(index + 1, totals.clues) { faintest_lit = min(faintest_lit, power(lamp.glow)) }
    if not agrees(index + 1, settled) { brightest_out = max(brightest_out, power(lamp.glow)) }
  }

  expect misplaced == 0
  expect faintest_lit > brightest_out * 3
}

fn check_wave(edit lamps: Lamps, totals: Field, aspect: F32) {
  for _ in 0..4 { check_frame(edit lamps, totals, aspect, 0.7) }
  expect lamps.age > 2
}

test "on the largest board, each of five clues leaves just its own totals bright" {
  (total, aspect): (Int, F32) = each((1, 0.55), (77_777, 1.7), (100_000, 2.3))
  var totals = Field(100_000), lamps = Lamps(totals)

  // A dim lamp glows more for each clue that it passed, so the second line makes the brightest.
  sizes: List<CartonSize> = each([7, 8, 11, 13, 15], [4, 4, 4, 4, 8])
  for size in sizes {
    totals.learn(Clue { size, left_over: total % size })
    check_wave(edit lamps, totals, aspect)
  }
}

// A board can become any other between two frames, since a slow frame has several ticks.
data Board {
  is_larger: Bool,
  total: Int where 1 <= it <= 8_000,
  sizes: List<CartonSize> where it.size <= 5,
}

type Boards = List<Board> where it.size <= 6

test "the lamps keep up with any change of board" (boards: Boards) {
  var lamps = Lamps(Field(8_000))
  for board in boards {
    totals = board_of(if board.is_larger { 30_000 } else { 8_000 }, board.total, board.sizes)
    check_wave(edit lamps, totals, 1.7)
  }
}
