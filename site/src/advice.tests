import random
import ./field { CartonSize, Total }
import ./floor { Floor }
import ./helpers {
  chute, erase, first_packer, meddled, run_until_still, second_packer, settle, small_game, unpacker,
}
import ./plan
import ./puzzles { puzzles }
import ./station { Load }

fn advice_at_rest(take game: Game) -> Advice {
  run_until_still(edit game)
  advise(game)
}

test "it says why several totals are still lit" {
  expect advice_at_rest(small_game(53, [6, 8])).text
    == "6 and 8 share the factor 2, so the same leftovers come round every 24 eggs. Swap one of them."
  expect advice_at_rest(small_game(53, [4, 9])).text
    == "No factor is shared, but the same leftovers come round every 36 eggs. Try a larger carton."
}

test "it points to the packer that has no chute, or to where a chute stops short" {
  (erased, trouble, remedy) = each(
    (chute, first_packer, "Drag a second belt out of packer 8, to bring its leftovers."),
    (Spot(chute + 2), Spot(chute + 1), "The leftovers' belt has to lead to it too."),
  )
  var game = small_game(53, [8, 9])
  erase(edit game, erased)
  text = "Packer 9 needs the whole heap, and packer 8 left 5 eggs over. {remedy}"
  expect advice_at_rest(game) == Advice { text, spot: trouble }
}

test "it points to cartons that need unpacking, and to an empty bay" {
  (cleared, trouble) = each((unpacker, Spot(second_packer - 1)), (second_packer, second_packer))
  var floor = small_game(53, [8, 9]).floor
  floor.place(cleared, :belt)
  expect advice_at_rest(Game(floor, 70, 53)).spot == trouble
}

test "a verdict names the remainder that a total disagrees with" {
  var game = small_game(53, [6, 8])
  run_until_still(edit game)
  expect verdict(game.field, 11) == "11 is out. In 8s it would leave 3, but the heap left 5."
  expect verdict(game.field, 29) == "29 is lit, since no remainder rules it out."
}

test "a sound line gets no warning, and its total isn't named early" {
  var game = small_game(53, [8, 9])
  while game.answer() is none {
    expect advise(game).spot is none and not advise(game).text.contains("53")
    game.tick()
  }
}

const needs_unpacker = "A packer takes only loose eggs. These cartons need an unpacker first."
const went_by = "These cartons went by before the unpacker was there. Pour again."

// The loads that come onto a square, if the heap is poured again.
fn arrivals_at(take game: Game, spot: Spot) -> List<Load> {
  var loads = List<Load>()
  game.sweep()
  loop {
    game.tick()
    if game.moves.is_empty() { return loads }
    loads += game.moves.filter(move => move.to == spot).map(move => move.load)
  }
}

test "waiting cartons are to be poured again just if they'd then arrive loose" (seed: Int) {
  var rng = random.new(seed)
  puzzle = puzzles[rng.below(puzzles.size)]
  sizes = List.filled_by(5, _ => puzzle.sizes[rng.below(puzzle.sizes.size)])
  var game = Game(plan.built_floor(puzzle.plan, sizes), puzzle.limit, puzzle.draw_total(edit rng))
  for _ in 0..6 {
    var floor = game.floor
    for spot in all_spots.filter(at => game.floor.tiles[at].ground == :paving) {
      floor.place(spot, if rng.chance(0.2) { :unpacker } else { :belt })
    }

    game.rebuild(floor)
    for _ in 0..rng.below(60) { game.tick() }
    advice = advise(game)
    jam = all_spots.first_where(spot => game.refusal_at(spot) is not none) else continue
    if game.answer() is not none or game.stock.stations[jam].load.cartons == 0 { continue }
    if game.refusal_at(jam) == :other_cartons { continue }

    // Nothing arrives if there'd be a jam further back.
    loads = arrivals_at(game, jam)
    if loads.is_empty() { continue }
    if loads.any(load => load.cartons > 0) {
      expect advice == Advice { text: needs_unpacker, spot: jam }
    } else {
      expect advice == Advice { text: went_by, spot: jam }
    }
  }
}

// Runs a floor until it jams, with a packer of the next size on each bay from left to right.
fn jammed(picture: Str, sizes: [CartonSize]) -> Game {
  var floor = plan.built_floor(picture, sizes)
  for index, bay in floor.bays().sorted_by(grid.column_of) {
    floor.place(bay, :packer(sizes[index]))
  }

  var game = Game(floor, 70, 53)
  run_until_still(edit game)
  game
}

fn advice_after(take game: Game, mend: fn(edit Floor)) -> Advice {
  var floor = game.floor
  mend(edit floor)
  game.rebuild(floor)
  advice_at_rest(game)
}

// The cartons wait on 28.
const no_unpacker = """
  . . .   . . . . . . . .
  . > >   > v . . . . . .
  > > P>v > > > > P . . .
  . . >   > > ^ . . . . .
  . . .   . . . . . . . .
  """

test "an unpacker counts only between the cartons and the packer that made them" {
  (spot, text) = each(
    (Spot(25), went_by),
    (Spot(27), went_by),
    (Spot(23), needs_unpacker),
    (Spot(36), needs_unpacker),
    (Spot(15), needs_unpacker),
  )
  advice = advice_after(jammed(no_unpacker, [8, 9]), (edit floor) => floor.place(spot, :unpacker))
  expect advice == Advice { text, spot: 28 }
}

test "an unpacker counts once the main line is turned through it" {
  advice = advice_after(jammed(no_unpacker, [8, 9]), (edit floor) => {
    floor.place(15, :unpacker)
    floor.link(23, :north)
  })

  expect advice == Advice { text: went_by, spot: 28 }
}

test "a dead end has to be mended before the cartons' packer, and hides an unpacker after it" {
  (turned, text, spot) = each(
    (hopper, "The line doesn't run through packer 9. Mend the line, and pour again.", Spot(11)),
    (Spot(27), needs_unpacker, Spot(28)),
  )
  advice = advice_after(jammed(no_unpacker, [8, 9]), (edit floor) => {
    floor.place(25, :unpacker)
    floor.link(turned, :north)
  })

  expect advice == Advice { text, spot }
}

test "no unpacker helps cartons that were packed from leftovers" {
  picture = """
    . . .   .  . . . . . . .
    . . .   .  . . . . . . .
    > > P>v U> > > > P . . .
    . . >   P> > ^ . . . . .
    . . .   .  . . . . . . .
    """
  game = jammed(picture, [8, 2, 9])
  expect advise(game).spot == 28 and advise(game).text != went_by
  expect advice_after(game, (edit floor) => floor.place(37, :unpacker)) == Advice {
    text: "Some eggs stop in packer 2, so they never reach packer 9. Mend the line, and pour again.",
    spot: 36,
  }
}

test "cartons that loop back to a packer aren't said to have missed its unpacker" {
  picture = """
    . . .   .  . . . . . . .
    . . .   .  . v <  . . . .
    > > P>v U> > > P^ . . . .
    . . >   >  ^ . . . . . .
    . . .   .  . . . . . . .
    """
  expect advise(jammed(picture, [4, 6])).text.starts_with("That packer may have had these eggs")
  expect advice_after(jammed(picture, [4, 6]), (edit floor) => floor.place(17, :unpacker))
    == Advice { text: "The line loops back to packer 6. Mend the line, and pour again.", spot: 27 }
}

test "eggs that went astray are to be poured again, unless the line has since been spoiled" {
  var game = small_game(53, [8, 9]), floor = game.floor
  floor.link(26, :north)
  floor.link(15, :north)
  game.rebuild(floor)
  run_until_still(edit game)
  floor.link(26, :east)
  game.rebuild(floor)
  expect advise(game).text
    == "Some eggs never reached packer 9, so its tray proves nothing. Pour again."

  expect advice_after(game, (edit line) => line.place(unpacker, :belt)) == Advice {
    text: "Packer 8's cartons need an unpacker before packer 9. Mend the line, and pour again.",
    spot: 26,
  }
}

test "late unpacking is to be poured again if leftovers only wait, but not if they skip a packer" {
  picture = """
    . . .   .  . .  . . .  . .
    . . .   .  . .  . . .  . .
    > > P>v U> > P> > > P> . .
    . . >   >  > >  > ^ .  . .
    . . .   .  . .  . . .  . .
    """
  game = jammed(picture, [8, 4, 9])
  expect advice_after(game, (edit floor) => floor.place(28, :unpacker)) == Advice {
    text: "Packer 8's leftovers need a belt straight to packer 4. Mend the line, and pour again.",
    spot: 30,
  }

  expect advice_after(game, (edit floor) => {
    floor.place(28, :unpacker)
    floor.erase(chute)
  }) == Advice { text: went_by, spot: 29 }
}

// Builds each floor in turn, once the belts have stopped. It ends early if they loop for ever.
fn games_at_rest(floors: [Floor], limit: Total, total: Total) -> List<Game> {
  var game = Game(floors[0], limit, total), games = List<Game>()
  for floor in floors {
    game.rebuild(floor)
    if not settle(edit game) { break }
    games.push(game)
  }

  games
}

test "at rest, two heaps with the same clues get the same advice, on any floor" (seed: Int) {
  var rng = random.new(seed)
  puzzle = puzzles[rng.below(4)]
  sizes = List.filled_by(5, _ => puzzle.sizes[rng.below(puzzle.sizes.size)])
  var floors: List<Floor> = [plan.built_floor(puzzle.plan, sizes)]

  // The worst floor comes first, and is mended a step at a time.
  for _ in 0..4 { floors.insert(0, meddled(floors[0], puzzle.sizes, edit rng)) }
  for step, game in games_at_rest(floors, puzzle.limit, puzzle.draw_total(edit rng)) {
    rivals = game.field.lit.filter(total => total != game.stock.total and total > puzzle.limit / 3)
    rival = rng.choice(rivals) else continue
    twins = games_at_rest(floors[..step + 1], puzzle.limit, Total(rival))
    twin = twins.get(step) else continue
    if twin.field.clues == game.field.clues { expect advise(twin) == advise(game) }
  }
}

const packing_in_nines = "Packing in 9s. The remainder counts once the whole heap has arrived."

test "a line that has just been mended isn't to be poured again" {
  var game = small_game(53, [8, 9])
  erase(edit game, chute)
  run_until_still(edit game)
  game.rebuild(small_game(53, [8, 9]).floor)
  expect advise(game).text == packing_in_nines
}

test "a packer isn't short of leftovers that it has had" {
  var game = small_game(53, [8, 9])
  erase(edit game, unpacker)
  run_until_still(edit game)
  expect game.stock.stations[second_packer].taken == 5
  game.rebuild(small_game(53, [8, 9]).floor)
  erase(edit game, chute)
  game.tick()
  expect advise(game).text == packing_in_nines
}

test "eggs that circle for ever aren't waited for" {
  picture = """
    v < .   .  . .  . . . . .
    > ^ .   .  . .  . . . . .
    > ^ P>v U> > P> . . . . .
    . . >   >  ^ .  . . . . .
    . . .   .  . .  . . . . .
    """
  var floor = plan.built_floor(picture, [8]), game = Game(floor, 70, 53)
  for _ in 0..5 { game.tick() }
  floor.link(23, :east)
  game.rebuild(floor)
  for _ in 0..100 { game.tick() }
  expect advise(game).text
    == "Some eggs never reached packer 8, so its tray proves nothing. Pour again."
}

fn says_to_wait(advice: Advice) -> Bool {
  advice.text.starts_with("Packing in") or advice.text == "The heap is ready to pour."
}

test "it says to wait if that brings the next remainder, and never says so for ever" (seed: Int) {
  set_time_limit(5m)
  var rng = random.new(seed)
  puzzle = puzzles[rng.below(puzzles.size)]
  sound = plan.built_floor(puzzle.plan, rng.sample(puzzle.sizes, 5))
  var game = Game(sound, 2_000, Total(30 + rng.below(200)))
  for _ in 0..8 {
    game.rebuild(if rng.chance(0.4) { sound } else { meddled(game.floor, puzzle.sizes, edit rng) })
    for _ in 0..[0, 0, 1, 20, 60, 120][rng.below(6)] { game.tick() }

    // These come first, whatever the eggs would do.
    if game.answer() is not none or game.floor.next(hopper) is none { continue }
    if all_spots.any(spot => game.refusal_at(spot) is not none) { continue }

    awaited = game.floor.route(hopper).first_where(spot => {
      game.floor.tiles[spot].machine is :packer(_) and game.stock.clue_at(spot) is none
    }) else continue

    var later = copy game
    for _ in 0..200 { later.tick() }
    if later.stock.clue_at(awaited) is not none { expect says_to_wait(advise(game)) }
    expect not says_to_wait(advise(later))
  }
}
