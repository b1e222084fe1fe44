import random
import ./field { CartonSize }
import ./floor { Ground }
import ./helpers {
  belt_end, chute, erase, first_packer, run_until_still, second_packer, small_game, unpacker,
}
import ./station { Machine }
import ./stock { Tally }

fn place(edit game: Game, spot: Spot, machine: Machine) {
  var floor = game.floor
  floor.place(spot, machine)
  game.rebuild(floor)
}

fn link(edit game: Game, spot: Spot, heading: Heading) {
  var floor = game.floor
  floor.link(spot, heading)
  game.rebuild(floor)
}

test "two complete passes count any heap" {
  total = each(1..=70)
  var game = small_game(total, [8, 9])
  run_until_still(edit game)
  expect game.field.clues.map(clue => clue.left_over) == [total % 8, total % 9]
  expect game.answer() == total
  expect game.stock.stations[belt_end].load.boxed() == total - total % 9
}

test "a load moves one square at each tick" {
  var game = small_game(53, [8, 9])
  game.tick()
  expect game.moves.map(move => (Int(move.to), move.load.eggs())) == [(23, 2)]
}

test "leftovers that stay behind spoil the next pass, until a chute brings them" {
  var game = small_game(53, [8, 9])
  erase(edit game, chute)
  run_until_still(edit game)
  expect game.field.clues == [Clue { size: 8, left_over: 5 }]
  expect game.stock.tally() == Tally { loose: 0, boxed: 45, left_over: 5 + 3 }

  link(edit game, first_packer, :south)
  link(edit game, chute, :east)
  expect game.field.clues.size == 1
  run_until_still(edit game)
  expect game.answer() == 53
}

test "cartons wait at a packer until an unpacker spills them" {
  var game = small_game(53, [8, 9])
  place(edit game, unpacker, :belt)
  run_until_still(edit game)
  expect game.stock.stations[second_packer].taken == 0

  place(edit game, second_packer - 1, :unpacker)
  run_until_still(edit game)
  expect game.answer() == 53
}

test "changing a packer sweeps up the eggs, so evidence can't be saved up" {
  var game = small_game(53, [8, 6])
  run_until_still(edit game)
  place(edit game, second_packer, each(Machine.packer(9), Machine.belt))
  expect game.field.lit.size == 70 and game.stock.stations[grid.hopper].load.loose == 53
}

test "erasing the square under some eggs sweeps them up" {
  var game = small_game(53, [8, 9])
  run_until_still(edit game)
  erase(edit game, belt_end)
  expect game.stock.stations[grid.hopper].load.loose == 53
}

test "erasing the only belt onto the eggs' square sweeps them up too" {
  var game = small_game(53, [8, 9])
  link(edit game, belt_end, :east)
  run_until_still(edit game)
  erase(edit game, belt_end)
  expect game.field.clues.is_empty() and game.stock.stations[grid.hopper].load.loose == 53
}

type NearLine = Int where 22 <= it <= 39
type Meddling = link(NearLine, Heading) | place(NearLine, Machine) | erase(NearLine) | wait(u8)

test "no meddling loses an egg, dims the total or hides a clue" (meddlings: List<Meddling>) {
  var game = small_game(53, [8, 9])
  for meddling in meddlings {
    match meddling {
      :link(spot, heading) => link(edit game, spot, heading)
      :place(spot, machine) => place(edit game, spot, machine)
      :erase(spot) => erase(edit game, spot)
      :wait(ticks) => for _ in 0..ticks % 32 { game.tick() }
    }

    tally = game.stock.tally()
    expect tally.loose + tally.boxed + tally.left_over == 53 and game.field.lit.has(53)
    expect game.field.clues.size == all_spots.count(spot => game.stock.clue_at(spot) is not none)
    expect all_spots.all(
      spot => game.stock.stations[spot].machine == game.floor.tiles[spot].machine
    )
  }
}

test "a sound line gives every clue, wherever its unpackers stand and its chutes rejoin" (
  seed: Int,
) {
  set_time_limit(5m)
  var rng = random.new(seed)
  bays: List<Spot> = [23, 27, 31]
  sizes = bays.map(_ => CartonSize(2 + rng.below(29)))
  var floor = Floor(all_spots.map(spot => if bays.has(spot) { Ground.bay } else { Ground.paving }))
  for index, bay in bays { floor.place(bay, :packer(sizes[index])) }
  for spot in hopper..32 { floor.link(spot, :east) }
  for (bay, side, row) in [(23, Heading.north, -grid.columns), (27, :south, grid.columns)] {
    floor.place(Spot(bay + 1 + rng.below(3)), :unpacker)
    junction = bay + 1 + rng.below(4)
    floor.link(Spot(bay), side)
    for along in bay..junction { floor.link(Spot(along + row), :east) }
    floor.link(Spot(junction + row), side.reversed())
  }

  total = Total(1 + rng.below(if rng.chance(0.5) { 100 } else { 100_000 }))
  var game = Game(floor, total, total)
  run_until_still(edit game)
  expect game.field.clues == sizes.map(size => Clue { size, left_over: total % size })
  expect game.stock.stations[32].load.boxed() == total - total % sizes[2]
}
