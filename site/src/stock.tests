const sevens: Spot = 0
const unpacker: Spot = 1
const fives: Spot = 2
const belt: Spot = 3

fn workshop(total: Total) -> Stock {
  var machines = List.filled(spot_count, Machine.belt)
  machines[sevens] = :packer(7)
  machines[unpacker] = :unpacker
  machines[fives] = :packer(5)
  Stock(total, machines)
}

test "a packer passes on only full cartons until the whole heap has reached it" {
  var stock = workshop(24)
  expect stock.move(hopper, sevens, 23, 0)
  expect stock.tally() == Tally { loose: 1, boxed: 21, left_over: 2 }
  expect stock.clue_at(sevens) is none
  expect not stock.move(sevens, belt, 1, 0)
  expect not stock.move(sevens, belt, 0, 4)
  expect stock.move(sevens, belt, 0, 3)

  expect stock.move(hopper, sevens, 1, 0)
  expect stock.clue_at(sevens) == Clue { size: 7, left_over: 3 }
  expect stock.move(sevens, belt, 3, 0)
  expect stock.clue_at(sevens) == Clue { size: 7, left_over: 3 }
}

test "a second packer has no evidence until the first one's leftovers reach it" {
  var stock = workshop(24)
  expect stock.move(hopper, sevens, 24, 0)
  expect not stock.move(sevens, fives, 0, 3)
  expect stock.move(sevens, unpacker, 0, 3)
  expect stock.move(unpacker, fives, 21, 0)
  expect stock.clue_at(fives) is none

  expect stock.move(sevens, fives, 3, 0)
  expect stock.clue_at(fives) == Clue { size: 5, left_over: 4 }
}

test "half of the heap can't pass for all of it by going round twice" {
  var stock = workshop(14)
  expect stock.move(hopper, sevens, 7, 0)
  expect stock.move(sevens, unpacker, 0, 1)
  expect not stock.move(unpacker, sevens, 7, 0)
  expect stock.clue_at(sevens) is none
}

test "cartons of two sizes aren't mixed on one belt" {
  var stock = workshop(24)
  expect stock.move(hopper, sevens, 14, 0) and stock.move(hopper, fives, 10, 0)
  expect stock.move(sevens, belt, 0, 2)
  expect not stock.move(fives, belt, 0, 2)
}
