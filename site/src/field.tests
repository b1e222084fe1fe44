fn field_for(total: Int, limit: Total, sizes: [CartonSize]) -> Field {
  var field = Field(limit)
  for size in sizes { field.learn(Clue { size, left_over: total % size }) }
  field
}

test "every total is lit until there's a clue" {
  expect Field(5).lit == [1, 2, 3, 4, 5]
  expect Field(5).answer() is none
}

test "sizes that share a factor leave several totals lit" {
  field = field_for(53, 70, [6, 8])
  expect field.lit == [5, 29, 53]
  expect field.spacing() == 24
  expect field.answer() is none
}

test "a total is dimmed by the first clue that it disagrees with" {
  field = field_for(53, 70, [6, 8])
  expect field.objection(12) == 0
  expect field.objection(11) == 1
  expect field.objection(29) is none
}

test "sizes that share no factor single out any total up to their product" {
  total = each(1..=504)
  expect field_for(total, 504, [7, 8, 9]).answer() == total
}

test "the largest field can be brought down to one total, even at its ends" {
  total = each(1, 77_777, most_eggs)
  expect field_for(total, most_eggs, [11, 14, 25, 27]).answer() == total
}
