import ./floor { Ground }

fn drag(before: Floor, spots: [Spot], is_erasing: Bool = false) -> Stroke {
  var stroke = Stroke(before, spots[0], is_erasing)
  for spot in spots { stroke.reach(spot) }
  stroke
}

fn one_bale() -> Floor {
  Floor(grid.all_spots.map(spot => if spot == 5 { Ground.bale } else { Ground.paving }))
}

test "a quick drag fills in the squares between, as far as a bale" {
  expect drag(one_bale(), [1, 8]).result().route(1) == [1, 2, 3, 4]
}

test "backing up takes the belt up again, and isn't a tap" {
  expect drag(one_bale(), [1, 4, 2, 13]).result() == drag(one_bale(), [1, 2, 13]).result()
  expect drag(one_bale(), [1, 2, 1]).result() == one_bale()
  expect drag(one_bale(), [1, 2, 1]).tapped() is none
  expect drag(one_bale(), [1]).tapped() == 1
}

test "an erasing drag clears all that it crosses, even if it turns back" {
  laid = drag(one_bale(), [0, 4]).result()
  expect drag(laid, [2, 4, 2], is_erasing: true).result() == drag(one_bale(), [0, 1]).result()
}
