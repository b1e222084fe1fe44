import ./field { CartonSize, Total }

fn lines_for(total: Int, sizes: [CartonSize]) -> List<Text> {
  clues = sizes.map(size => Clue { size, left_over: total % size })
  List.filled_by(clues.size, index => line_at(clues, index))
}

test "the riddle is worked out in four lines" {
  expect lines_for(301, [4, 7, 3, 5]) == [
    "4s leave 1: start at 1, and count in 4s.",
    "7s leave 0: from 1, steps of 4 leave 1, 5, 2, 6, 3, 0. So 1 + 5 × 4 = 21. Now count in 28s.",
    "3s leave 1: from 21, steps of 28 leave 0, 1. So 21 + 1 × 28 = 49. Now count in 84s.",
    "5s leave 1: from 49, steps of 84 leave 4, 3, 2, 1. So 49 + 3 × 84 = 301. Now count in 420s.",
  ]
}

test "a remainder of 0 starts at the size, and a shared factor widens the gap less" {
  lines = lines_for(301, [7, 4, 6, 5])
  expect lines[0] == "7s leave 0: start at 7, and count in 7s."
  expect lines[2]
    == "6s leave 1: from 21, steps of 28 leave 3, 1. So 21 + 1 × 28 = 49. Now count in 84s."
  expect lines_for(301, [2, 2])[1]
    == "2s leave 1: from 1, steps of 2 leave 1. So 1 + 0 × 2 = 1. Now count in 2s."
}

test "large figures have their commas" {
  expect lines_for(each(20_000, 1_982), [11, 13, 14, 18])[3]
    == "18s leave 2: from 1,982, steps of 2,002 leave 2. So 1,982 + 0 × 2,002 = 1,982. Now count in 18,018s."
  expect lines_for(86_421, [11, 14, 25, 27])[3]
    == "27s leave 21: from 1,721, steps of 3,850 leave 20, 9, 25, 14, 3, 19, 8, 24, 13, 2, 18, 7, 23, 12, 1, 17, 6, 22, 11, 0, 16, 5, 21. So 1,721 + 22 × 3,850 = 86,421. Now count in 103,950s."
}

type Sizes = List<CartonSize> where it.size <= 5

// The first total after `after` that leaves what the heap does, found by trying every one.
fn next_like(heap: Int, sizes: [CartonSize], after: Int) -> Int {
  var total = after + 1
  while sizes.any(size => total % size != heap % size) { total += 1 }
  total
}

fn gap_of(sizes: [CartonSize]) -> Int {
  var gap = 1
  for size in sizes { gap = gap * size / gap.gcd(size) }
  gap
}

test "any heap's lines are those that a plain search gives" (heap: Total, sizes: Sizes) {
  for index, line in lines_for(heap, sizes) {
    (size, earlier, so_far) = (sizes[index], sizes[..index], sizes[..index + 1])
    (from, reached) = (next_like(heap, earlier, 0), next_like(heap, so_far, 0))
    (stride, gap) = (gap_of(earlier), gap_of(so_far))
    var tried = List<Text>()
    for total in from..reached + 1 by stride { tried.push("{total % size}") }
    [a, b, c, d] = [from, stride, reached, gap].map(n => n.with_commas()) else panic("not four")
    expect line
      == "{size}s leave {heap % size}: "
        + if index == 0 {
          "start at {c}, and count in {d}s."
        } else {
          "from {a}, steps of {b} leave {tried.join(", ")}. So {a} + {tried.size - 1} × {b} = {c}. Now count in {d}s."
        }
  }
}
