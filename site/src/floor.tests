const bay: Spot = hopper + 1
const bale: Spot = 0

fn small_barn() -> Floor {
  var grounds = List.filled(spot_count, Ground.paving)
  grounds[bay] = :bay
  grounds[bale] = :bale
  Floor(grounds)
}

test "a packer needs a bay, and nothing goes on a bale or the hopper" {
  var floor = small_barn()
  expect not floor.place(bay + 1, :packer(7)) and not floor.place(bale, :unpacker)
  expect not floor.place(hopper, :unpacker)
  expect not floor.link(1, :west) and not floor.link(bale, :east) and not floor.link(bay, :west)
  expect floor == small_barn()
  expect floor.place(bay, :packer(7)) and floor.place(bay + 1, :unpacker)
}

test "a second belt turns a plain square, but gives a packer a chute" {
  var floor = small_barn()
  floor.link(bay, :south)
  floor.link(bay, :east)
  expect floor.tiles[bay] == Tile { ground: :bay, exit: :east }

  floor.place(bay, :packer(7))
  floor.link(bay, :north)
  floor.link(bay, :east)
  expect floor.next(bay) == bay + 1 and floor.down_chute(bay) == bay - grid.columns

  floor.place(bay, :belt)
  expect floor.down_chute(bay) is none
}

test "drawing back over a belt reverses it" {
  var floor = small_barn()
  floor.link(5, :east)
  floor.link(6, :west)
  expect floor.route(6) == [6, 5] and floor.route(5) == [5]
}

test "erasing a square cuts the belt that ran onto it" {
  var floor = small_barn()
  for spot in 3..7 { floor.link(spot, :east) }
  floor.erase(5)
  expect floor.route(3) == [3, 4] and floor.route(6) == [6, 7]
  expect floor.is_built(4) and not floor.is_built(5)
}

test "a route that loops is followed once" {
  var floor = small_barn()
  for (spot, heading) in [(3, Heading.east), (4, :south), (15, :west), (14, :north)] {
    floor.link(spot, heading)
  }

  expect floor.route(3) == [3, 4, 15, 14]
}
