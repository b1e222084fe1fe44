// How the keyboard goes from one total to another on the board.
import ./field { Field }

pub type Stride = step | jump | to_lit

// With no total to go from, it starts just outside the board. It stops at either end.
pub fn go(totals: Field, from: Int?, stride: Stride, is_back: Bool) -> Int? {
  claim result == from or (result is some(total) and 1 <= total <= totals.limit)

  start = from else (if is_back { totals.limit + 1 } else { 0 })
  length = match stride {
    :step => 1
    :jump => max(totals.limit / 100, 10)
    :to_lit => return next_lit(totals, start, is_back) else from
  }

  (if is_back { start - length } else { start + length }).clamp(1, totals.limit)
}

fn next_lit(totals: Field, start: Int, is_back: Bool) -> Int? {
  if is_back {
    totals.lit.last_where(total => total < start)
  } else {
    totals.lit.first_where(total => total > start)
  }
}
