// The advice to pour again is tried, on drawn lines after drawn slips.
import random { Rng }
import ./advice { Advice, advise }
import ./field { CartonSize, Total }
import ./floor { Floor, Ground }
import ./game { Game }
import ./grid { Heading, Spot, all_spots, columns, hopper }
import ./helpers { meddled, settle }
import ./plan
import ./puzzles { puzzles }

test "a line's flaws are told in the order that a pour would meet them" {
  picture = """
    . v <  <  < <   <  < <  <  .
    . v .  .  . .   .  . .  ^  .
    > > P> U> > P>v U> > P> U^ .
    . . .  .  . P>  >  ^ .  .  .
    . . .  .  . .   .  . .  .  .
    """
  floor = plan.built_floor(picture, [13, 3, 9])
  clues = [Clue { size: 13, left_over: 4 }, Clue { size: 3, left_over: 1 }]
  last = Packer { spot: 30, size: 9 }
  expect flaws_before(floor, clues, last).map(flaw => (flaw.reason, Int(flaw.spot))) == [
    ("The line loops back to packer 9.", 23),
    ("Packer 13's leftovers need a belt straight to packer 3.", 24),
    ("Some eggs stop in packer 13, so they never reach packer 9.", 38),
  ]

  // With nothing left over, the second belts don't matter.
  expect flaws_before(floor, [Clue { size: 3, left_over: 0 }], last).size == 1
}

const sizes: List<CartonSize> = [2, 3, 4, 5, 7, 9, 13, 15]

fn lay(edit floor: Floor, corners: [(Int, Int)]) {
  spots = corners.map(((column, row)) => Spot(row * columns + column))
  var at = spots[0]
  for corner in spots {
    while at != corner {
      heading = grid.heading_toward(at, corner)
      floor.link(at, heading)
      at = grid.neighbor(at, heading) else panic("a corner is off the floor")
    }
  }
}

// Three packers stand along the middle row. Their leftovers may go through a spare one, or rejoin
// at the wrong place, and the line's end may loop back.
fn straight_line(edit rng: Rng) -> Floor {
  var floor = Floor(all_spots.map(_ => Ground.bay))
  for column in [2, 5, 8] {
    floor.place(Spot(hopper + column), :packer(sizes[rng.below(sizes.size)]))
    if rng.chance(0.9) {
      floor.place(Spot(hopper + column + 1 + rng.below(2)), :unpacker)
    }
  }

  lay(edit floor, [(0, 2), (10, 2)])
  for (column, row) in [(2, 1), (5, 3)] {
    junction = if rng.chance(0.85) { column + 2 + rng.below(2) } else { 1 + rng.below(10) }
    spare = Spot(row * columns + column)
    if rng.chance(0.25) { floor.place(spare, :packer(sizes[rng.below(sizes.size)])) }
    if rng.chance(0.3) { floor.place(Spot(spare + 1), :unpacker) }
    if rng.chance(0.9) {
      lay(edit floor, [(column, 2), (column, row), (junction, row), (junction, 2)])
    }
  }

  if rng.chance(0.25) {
    (row, junction) = (4 * rng.below(2), 1 + rng.below(9))
    lay(edit floor, [(10, 2), (10, row), (junction, row), (junction, 2)])
  }

  floor
}

fn drawn_line(edit rng: Rng) -> Floor {
  var floor = if rng.chance(0.6) {
    straight_line(edit rng)
  } else {
    plan.built_floor(puzzles[rng.below(puzzles.size)].plan, rng.sample(sizes, 5))
  }

  for _ in 0..rng.below(2) { floor = meddled(floor, sizes, edit rng) }
  floor
}

// For a while, the line lacks an unpacker or has a stray belt.
fn after_slip(line: Floor, edit rng: Rng) -> Game {
  var game = Game(line, 2_000, Total(700 + rng.below(1_300))), slipped = line
  route = line.route(hopper)
  unpackers = route.filter(spot => line.tiles[spot].machine == :unpacker)
  if rng.chance(0.3) and rng.choice(unpackers) is some(spot) {
    slipped.place(spot, :belt)
  } else {
    (from, heading) = (route[rng.below(route.size)], Heading.all[rng.below(4)])
    slipped.link(from, heading)
    if grid.neighbor(from, heading) is some(stray) { slipped.link(stray, heading) }
  }

  for _ in 0..rng.below(40) { game.tick() }
  game.rebuild(slipped)
  for _ in 0..rng.below(60) { game.tick() }

  // The stray belt's far end stays, so that there's something under the eggs on it.
  var mended = slipped
  for spot in route {
    mended.place(spot, line.tiles[spot].machine)
    if line.tiles[spot].exit is some(heading) { mended.link(spot, heading) }
  }

  game.rebuild(if rng.chance(0.3) { meddled(mended, sizes, edit rng) } else { mended })
  settle(edit game)
  game
}

fn packers_in(game: Game) -> List<Spot> {
  game.floor.route(hopper).filter(spot => game.floor.tiles[spot].machine is :packer(_))
}

// The packer that refuses some eggs, or else the first that has no clue.
fn awaited(game: Game) -> Spot? {
  if all_spots.first_where(spot => game.refusal_at(spot) is not none) is some(jam) {
    return game.floor.next(jam)
  }

  packers_in(game).first_where(spot => game.stock.clue_at(spot) is none)
}

// Whether the packer has its clue, or lacks only leftovers that a new belt could still fetch.
fn is_on_course(game: Game, packer: Spot) -> Bool {
  if game.stock.clue_at(packer) is not none { return true }
  line = packers_in(game)
  line.has(packer) and all_spots.all(spot => {
    is_before = game.floor.route(spot).has(packer) and not game.floor.route(packer).has(spot)
    is_spare = game.floor.tiles[spot].machine is :packer(_) and not line.has(spot)
    not (is_before and game.refusal_at(spot) is not none)
      and not (is_spare and game.stock.stations[spot].taken > 0)
  })
}

const already_counted =
  "That packer may have had these eggs already. Mend the line, and pour again."

test "the advice says just to pour again if that helps, and otherwise to mend the line" (
  seed: Int,
) {
  set_time_limit(10m)
  var rng = random.new(seed)
  for _ in 0..8 {
    game = after_slip(drawn_line(edit rng), edit rng)
    advice = advise(game)
    var again = copy game
    again.sweep()
    settle(edit again)

    // Whatever was said before a fresh pour, it never ends in being told just to pour again.
    expect not advise(again).text.ends_with(". Pour again.")

    packer = awaited(game) else continue
    earlier = packers_in(game)[..packers_in(game).find(packer) else 0]
    gets_clues = (earlier + [packer]).all(spot => again.stock.clue_at(spot) is not none)

    if advice.text.ends_with(". Pour again.") {
      if advice.text.starts_with("Some eggs never reached") { expect gets_clues }

      // The advice can't tell what becomes of leftovers that no clue has counted yet.
      if earlier.all(spot => game.stock.clue_at(spot) is not none) {
        expect is_on_course(again, packer)
      }
    } else if advice.text.ends_with("Mend the line, and pour again.")
        and advice.text != already_counted {
      expect not gets_clues
        or all_spots.any(
          spot => game.refusal_at(spot) is not none and again.refusal_at(spot) is not none
        )
    }

    if advice.text.starts_with("Some eggs stop in") {
      spare = again.stock.stations[advice.spot else panic("there's no ring")]
      expect spare.load.loose > 0
        and spare.machine is :packer(size)
        and advice.text.contains("in packer {size},")
    }
  }
}
