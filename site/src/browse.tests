import ./field { CartonSize, Clue }

// The totals that a held key goes through.
fn visited(totals: Field, stride: Stride, is_back: Bool) -> List<Int> {
  var seen = List<Int>()
  while go(totals, seen.last(), stride, is_back) is some(next) and next != seen.last() {
    seen.push(next)
  }

  seen
}

test "steps reach every total, or just the lit ones, in either direction" (
  heap: u8,
  size: CartonSize,
  is_back: Bool,
) {
  var totals = Field(500)
  totals.learn(Clue { size, left_over: heap % size })
  all = List.filled_by(500, index => if is_back { 500 - index } else { index + 1 })
  expect visited(totals, :step, is_back) == all
  expect visited(totals, :to_lit, is_back) == all.filter(total => total % size == heap % size)
}

test "jumps cross the largest board by thousands, and the smallest by tens" {
  expect visited(Field(100_000), :jump, false) == List.filled_by(100, index => (index + 1) * 1_000)
  expect visited(Field(70), :jump, true) == [61, 51, 41, 31, 21, 11, 1]
}
