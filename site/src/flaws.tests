// When the advice says just to pour again, and when to mend the line first.
import random { Rng }
import shading { vec2 }
import test_tabs { wait }
import ./advice { Advice, advise }
import ./field { CartonSize, Total }
import ./floor { Floor, Ground }
import ./game { Game }
import ./grid { Heading, Spot, all_spots, columns, hopper }
import ./heaps { Heaps }
import ./helpers { chute, meddled, run_until_still, settle, small_game, unpacker }
import ./pages {
  ChosenHeaps, advice_shown, count_along, drag, draw_frame, draw_riddle_chute, evidence,
  evidence_at_rest, fast_forward, open_barn, open_riddle, place, put_sizes,
}
import ./plan
import ./puzzles { puzzles }
import ./station { Load }

test "a line's flaws are told in the order that a pour would meet them" {
  picture = """
    . v <  <  < <   <  < <  <  .
    . v .  .  . .   .  . .  ^  .
    > > P> U> > P>v U> > P> U^ .
    . . .  .  . P>  >  ^ .  .  .
    . . .  .  . .   .  . .  .  .
    """
  floor = plan.built_floor(picture, [13, 3, 9])
  clues = [Clue { size: 13, left_over: 4 }, Clue { size: 3, left_over: 1 }]
  last = Packer { spot: 30, size: 9 }
  expect flaws_before(floor, clues, last).map(flaw => (flaw.reason, Int(flaw.spot))) == [
    ("The line loops back to packer 9.", 23),
    ("Packer 13's leftovers need a belt straight to packer 3.", 24),
    ("Some eggs stop in packer 13, so they never reach packer 9.", 38),
  ]

  // With nothing left over, the second belts don't matter.
  expect flaws_before(floor, [Clue { size: 3, left_over: 0 }], last).size == 1
}

const needs_unpacker = "A packer takes only loose eggs. These cartons need an unpacker first."
const went_by = "These cartons went by before the unpacker was there. Pour again."

// The loads that come onto a square, if the heap is poured again.
fn arrivals_at(take game: Game, spot: Spot) -> List<Load> {
  var loads = List<Load>()
  game.sweep()
  loop {
    game.tick()
    if game.moves.is_empty() { return loads }
    loads += game.moves.filter(move => move.to == spot).map(move => move.load)
  }
}

test "waiting cartons are to be poured again just if they'd then arrive loose" (seed: Int) {
  var rng = random.new(seed)
  puzzle = puzzles[rng.below(puzzles.size)]
  sizes = List.filled_by(5, _ => puzzle.sizes[rng.below(puzzle.sizes.size)])
  var game = Game(plan.built_floor(puzzle.plan, sizes), puzzle.limit, puzzle.draw_total(edit rng))
  for _ in 0..6 {
    var floor = game.floor
    for spot in all_spots.filter(at => game.floor.tiles[at].ground == :paving) {
      floor.place(spot, if rng.chance(0.2) { :unpacker } else { :belt })
    }

    game.rebuild(floor)
    for _ in 0..rng.below(60) { game.tick() }
    advice = advise(game)
    jam = all_spots.first_where(spot => game.refusal_at(spot) is not none) else continue
    if game.answer() is not none or game.stock.stations[jam].load.cartons == 0 { continue }
    if game.refusal_at(jam) == :other_cartons { continue }

    // Nothing arrives if there'd be a jam further back.
    loads = arrivals_at(game, jam)
    if loads.is_empty() { continue }
    if loads.any(load => load.cartons > 0) {
      expect advice == Advice { text: needs_unpacker, spot: jam }
    } else {
      expect advice == Advice { text: went_by, spot: jam }
    }
  }
}

// Runs a floor until it jams, with a packer of the next size on each bay from left to right.
fn jammed(picture: Str, sizes: [CartonSize]) -> Game {
  var floor = plan.built_floor(picture, sizes)
  for index, bay in floor.bays().sorted_by(grid.column_of) {
    floor.place(bay, :packer(sizes[index]))
  }

  var game = Game(floor, 70, 53)
  run_until_still(edit game)
  game
}

fn advice_after(take game: Game, mend: fn(edit Floor)) -> Advice {
  var floor = game.floor
  mend(edit floor)
  game.rebuild(floor)
  run_until_still(edit game)
  advise(game)
}

// The cartons wait on 28.
const no_unpacker = """
  . . .   . . . . . . . .
  . > >   > v . . . . . .
  > > P>v > > > > P . . .
  . . >   > > ^ . . . . .
  . . .   . . . . . . . .
  """

test "an unpacker counts only between the cartons and the packer that made them" {
  (spot, text) = each(
    (Spot(25), went_by),
    (Spot(27), went_by),
    (Spot(23), needs_unpacker),
    (Spot(36), needs_unpacker),
    (Spot(15), needs_unpacker),
  )
  advice = advice_after(jammed(no_unpacker, [8, 9]), (edit floor) => floor.place(spot, :unpacker))
  expect advice == Advice { text, spot: 28 }
}

test "an unpacker counts once the main line is turned through it" {
  advice = advice_after(jammed(no_unpacker, [8, 9]), (edit floor) => {
    floor.place(15, :unpacker)
    floor.link(23, :north)
  })

  expect advice == Advice { text: went_by, spot: 28 }
}

test "a dead end has to be mended before the cartons' packer, and hides an unpacker after it" {
  (turned, text, spot) = each(
    (hopper, "The line doesn't run through packer 9. Mend the line, and pour again.", Spot(11)),
    (Spot(27), needs_unpacker, Spot(28)),
  )
  advice = advice_after(jammed(no_unpacker, [8, 9]), (edit floor) => {
    floor.place(25, :unpacker)
    floor.link(turned, :north)
  })

  expect advice == Advice { text, spot }
}

test "no unpacker helps cartons that were packed from leftovers" {
  picture = """
    . . .   .  . . . . . . .
    . . .   .  . . . . . . .
    > > P>v U> > > > P . . .
    . . >   P> > ^ . . . . .
    . . .   .  . . . . . . .
    """
  game = jammed(picture, [8, 2, 9])
  expect advise(game).spot == 28 and advise(game).text != went_by
  expect advice_after(game, (edit floor) => floor.place(37, :unpacker)) == Advice {
    text: "Some eggs stop in packer 2, so they never reach packer 9. Mend the line, and pour again.",
    spot: 36,
  }
}

test "cartons that loop back to a packer aren't said to have missed its unpacker" {
  picture = """
    . . .   .  . . . . . . .
    . . .   .  . v <  . . . .
    > > P>v U> > > P^ . . . .
    . . >   >  ^ . . . . . .
    . . .   .  . . . . . . .
    """
  expect advise(jammed(picture, [4, 6])).text.starts_with("That packer may have had these eggs")
  expect advice_after(jammed(picture, [4, 6]), (edit floor) => floor.place(17, :unpacker))
    == Advice { text: "The line loops back to packer 6. Mend the line, and pour again.", spot: 27 }
}

test "eggs that went astray are to be poured again, unless the line has since been spoiled" {
  var game = small_game(53, [8, 9]), floor = game.floor
  floor.link(26, :north)
  floor.link(15, :north)
  game.rebuild(floor)
  run_until_still(edit game)
  floor.link(26, :east)
  game.rebuild(floor)
  expect advise(game).text
    == "Some eggs never reached packer 9, so its tray proves nothing. Pour again."

  expect advice_after(game, (edit line) => line.place(unpacker, :belt)) == Advice {
    text: "Packer 8's cartons need an unpacker before packer 9. Mend the line, and pour again.",
    spot: 26,
  }
}

test "late unpacking is to be poured again if leftovers only wait, but not if they skip a packer" {
  picture = """
    . . .   .  . .  . . .  . .
    . . .   .  . .  . . .  . .
    > > P>v U> > P> > > P> . .
    . . >   >  > >  > ^ .  . .
    . . .   .  . .  . . .  . .
    """
  game = jammed(picture, [8, 4, 9])
  expect advice_after(game, (edit floor) => floor.place(28, :unpacker)) == Advice {
    text: "Packer 8's leftovers need a belt straight to packer 4. Mend the line, and pour again.",
    spot: 30,
  }

  expect advice_after(game, (edit floor) => {
    floor.place(28, :unpacker)
    floor.erase(chute)
  }) == Advice { text: went_by, spot: 29 }
}

test "a packer that has had no eggs isn't said to be just one short" with test_tabs {
  set_time_limit(10m)
  tab = open_riddle()
  put_sizes(tab, [4, 7])
  place(tab, "Unpacker", 4, 0)
  drag(tab, [(0, 2), (1, 2), (1, 0), (4, 0)])
  fast_forward(tab)
  drag(tab, [(3, 0), (3, 1), (4, 1), (4, 3)])
  wait(2s)
  expect advice_shown(tab)
    == "Packer 7 needs the whole heap, and packer 4 left 1 egg over. Drag a second belt out of packer 4, to bring its leftovers."

  drag(tab, [(2, 0), (2, 1), (3, 1)])
  wait(6s)

  // The new belt goes round the unpacker, so another pour would only jam.
  expect advice_shown(tab)
    == "Packer 4's cartons need an unpacker before packer 7. Mend the line, and pour again."

  place(tab, "Unpacker", 4, 2)
  expect advice_shown(tab)
    == "Some eggs never reached packer 7, so its tray proves nothing. Pour again."
}

test "cartons that went by before their unpacker was there have to be poured again" with test_tabs {
  set_time_limit(10m)
  tab = open_riddle()
  put_sizes(tab, [4, 7])
  drag(tab, [(0, 2), (1, 2), (1, 0), (4, 0), (4, 4)])
  draw_riddle_chute(tab)
  fast_forward(tab)
  still_boxed = "A packer takes only loose eggs. These cartons need an unpacker first."
  expect (evidence(tab)[0], advice_shown(tab)) == ("105 lit", still_boxed)

  // This one comes before the first packer, so it's no help.
  place(tab, "Unpacker", 1, 1)
  wait(2s)
  expect (evidence(tab)[0], advice_shown(tab)) == ("105 lit", still_boxed)
  tab.click("Undo")

  place(tab, "Unpacker", 4, 0)
  wait(2s)
  expect (evidence(tab)[0], advice_shown(tab))
    == ("105 lit", "These cartons went by before the unpacker was there. Pour again.")

  // The ring round (4, 2) crosses the bare paving to its left.
  draw_frame(tab)
  expect count_along(tab, vec2(3.68, 2.5), vec2(3.88, 2.5), color => color.b > 200) > 0

  tab.click("Pour again")
  fast_forward(tab)
  expect evidence(tab) == ["15 lit", "4s leave 1", "7s leave 0"]
  draw_frame(tab)
  expect count_along(tab, vec2(3.68, 2.5), vec2(3.88, 2.5), color => color.b > 200) == 0
}

test "leftovers that stop in a spare packer call for a mended line, and not just another pour"
    with test_tabs, Heaps = ChosenHeaps { title: "Only small cartons", totals: [50_019] } {
  set_time_limit(20m)
  tab = open_barn()
  tab.type("Puzzle", "7. Only small cartons")
  put_sizes(tab, [15, 13, 11])
  place(tab, "Unpacker", 3, 0)
  drag(tab, [(0, 2), (0, 0), (3, 0), (3, 1), (4, 1), (4, 2), (5, 2), (5, 1)])
  drag(tab, [(1, 0), (1, 1), (2, 1), (2, 2), (4, 2)])
  expect evidence_at_rest(tab) == ["6,667 lit", "15s leave 9"]
  expect advice_shown(tab)
    == "Some eggs stop in packer 13, so they never reach packer 11. Mend the line, and pour again."

  // The ring crosses the bare paving below its packer.
  draw_frame(tab)
  for (x, is_ringed) in [(F32(3.5), true), (F32(5.5), false)] {
    expect (count_along(tab, vec2(x, 3.12), vec2(x, 3.35), color => color.b > 200) > 0) == is_ringed
  }

  place(tab, "Packer of 13", 3, 2)
  expect evidence_at_rest(tab) == ["606 lit", "15s leave 9", "11s leave 2"]
}

// From here on, the advice is tried on drawn lines after drawn slips.
const shelf: List<CartonSize> = [2, 3, 4, 5, 7, 9, 13, 15]

fn lay(edit floor: Floor, corners: [(Int, Int)]) {
  spots = corners.map(((column, row)) => Spot(row * columns + column))
  var at = spots[0]
  for corner in spots {
    while at != corner {
      heading = grid.heading_toward(at, corner)
      floor.link(at, heading)
      at = grid.neighbor(at, heading) else panic("a corner is off the floor")
    }
  }
}

// Three packers stand along the middle row. Their leftovers may go through a spare one, or rejoin
// at the wrong place, and the line's end may loop back.
fn straight_line(edit rng: Rng) -> Floor {
  var floor = Floor(all_spots.map(_ => Ground.bay))
  for column in [2, 5, 8] {
    floor.place(Spot(hopper + column), :packer(shelf[rng.below(shelf.size)]))
    if rng.chance(0.9) {
      floor.place(Spot(hopper + column + 1 + rng.below(2)), :unpacker)
    }
  }

  lay(edit floor, [(0, 2), (10, 2)])
  for (column, row) in [(2, 1), (5, 3)] {
    junction = if rng.chance(0.85) { column + 2 + rng.below(2) } else { 1 + rng.below(10) }
    spare = Spot(row * columns + column)
    if rng.chance(0.25) { floor.place(spare, :packer(shelf[rng.below(shelf.size)])) }
    if rng.chance(0.3) { floor.place(Spot(spare + 1), :unpacker) }
    if rng.chance(0.9) {
      lay(edit floor, [(column, 2), (column, row), (junction, row), (junction, 2)])
    }
  }

  if rng.chance(0.25) {
    (row, junction) = (4 * rng.below(2), 1 + rng.below(9))
    lay(edit floor, [(10, 2), (10, row), (junction, row), (junction, 2)])
  }

  floor
}

fn drawn_line(edit rng: Rng) -> Floor {
  var floor = if rng.chance(0.6) {
    straight_line(edit rng)
  } else {
    plan.built_floor(puzzles[rng.below(puzzles.size)].plan, rng.sample(shelf, 5))
  }

  for _ in 0..rng.below(2) { floor = meddled(floor, shelf, edit rng) }
  floor
}

// For a while, the line lacks an unpacker or has a stray belt.
fn after_slip(line: Floor, edit rng: Rng) -> Game {
  var game = Game(line, 2_000, Total(700 + rng.below(1_300))), slipped = line
  route = line.route(hopper)
  unpackers = route.filter(spot => line.tiles[spot].machine == :unpacker)
  if rng.chance(0.3) and rng.choice(unpackers) is some(spot) {
    slipped.place(spot, :belt)
  } else {
    (from, heading) = (route[rng.below(route.size)], Heading.all[rng.below(4)])
    slipped.link(from, heading)
    if grid.neighbor(from, heading) is some(stray) { slipped.link(stray, heading) }
  }

  for _ in 0..rng.below(40) { game.tick() }
  game.rebuild(slipped)
  for _ in 0..rng.below(60) { game.tick() }

  // The stray belt's far end stays, so that there's something under the eggs on it.
  var mended = slipped
  for spot in route {
    mended.place(spot, line.tiles[spot].machine)
    if line.tiles[spot].exit is some(heading) { mended.link(spot, heading) }
  }

  game.rebuild(if rng.chance(0.3) { meddled(mended, shelf, edit rng) } else { mended })
  settle(edit game)
  game
}

fn packers_in(game: Game) -> List<Spot> {
  game.floor.route(hopper).filter(spot => game.floor.tiles[spot].machine is :packer(_))
}

// The packer that refuses some eggs, or else the first that has no clue.
fn awaited(game: Game) -> Spot? {
  if all_spots.first_where(spot => game.refusal_at(spot) is not none) is some(jam) {
    return game.floor.next(jam)
  }

  packers_in(game).first_where(spot => game.stock.clue_at(spot) is none)
}

// Whether the packer has its clue, or lacks only leftovers that a new belt could still fetch.
fn is_on_course(game: Game, packer: Spot) -> Bool {
  if game.stock.clue_at(packer) is not none { return true }
  line = packers_in(game)
  line.has(packer) and all_spots.all(spot => {
    is_before = game.floor.route(spot).has(packer) and not game.floor.route(packer).has(spot)
    is_spare = game.floor.tiles[spot].machine is :packer(_) and not line.has(spot)
    not (is_before and game.refusal_at(spot) is not none)
      and not (is_spare and game.stock.stations[spot].taken > 0)
  })
}

const already_counted =
  "That packer may have had these eggs already. Mend the line, and pour again."

test "the advice says just to pour again if that helps, and otherwise to mend the line" (
  seed: Int,
) {
  set_time_limit(10m)
  var rng = random.new(seed)
  for _ in 0..8 {
    game = after_slip(drawn_line(edit rng), edit rng)
    advice = advise(game)
    var again = copy game
    again.sweep()
    settle(edit again)

    // Whatever was said before a fresh pour, it never ends in being told just to pour again.
    expect not advise(again).text.ends_with(". Pour again.")

    packer = awaited(game) else continue
    earlier = packers_in(game)[..packers_in(game).find(packer) else 0]
    gets_clues = (earlier + [packer]).all(spot => again.stock.clue_at(spot) is not none)

    if advice.text.ends_with(". Pour again.") {
      if advice.text.starts_with("Some eggs never reached") { expect gets_clues }

      // The advice can't tell what becomes of leftovers that no clue has counted yet.
      if earlier.all(spot => game.stock.clue_at(spot) is not none) {
        expect is_on_course(again, packer)
      }
    } else if advice.text.ends_with("Mend the line, and pour again.")
        and advice.text != already_counted {
      expect not gets_clues
        or all_spots.any(
          spot => game.refusal_at(spot) is not none and again.refusal_at(spot) is not none
        )
    }

    if advice.text.starts_with("Some eggs stop in") {
      spare = again.stock.stations[advice.spot else panic("there's no ring")]
      expect spare.load.loose > 0
        and spare.machine is :packer(size)
        and advice.text.contains("in packer {size},")
    }
  }
}
