import ./helpers { board_of }

test "every total is lit until there's a clue" {
  expect Field(5).lit == [1, 2, 3, 4, 5]
  expect Field(5).answer() is none
}

test "sizes that share a factor leave several totals lit" {
  field = board_of(70, 53, [6, 8])
  expect field.lit == [5, 29, 53]
  expect field.spacing() == 24
  expect field.answer() is none
}

test "a total is dimmed by the first clue that it disagrees with" {
  field = board_of(70, 53, [6, 8])
  expect field.objection(12) == 0
  expect field.objection(11) == 1
  expect field.objection(29) is none
}

test "sizes that share no factor single out any total up to their product" {
  total = each(1..=504)
  expect board_of(504, total, [7, 8, 9]).answer() == total
}

test "the largest field can be brought down to one total, even at its ends" {
  total = each(1, 77_777, most_eggs)
  expect board_of(most_eggs, total, [11, 14, 25, 27]).answer() == total
}
