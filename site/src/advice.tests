// What the advice says. flaws.tests has when it says to pour again or to mend the line.
import random
import test_tabs
import ./field { CartonSize, Total }
import ./floor { Floor }
import ./heaps { Heaps }
import ./helpers {
  chute, erase, first_packer, meddled, run_until_still, second_packer, settle, small_game, unpacker,
}
import ./pages { ChosenHeaps, advice_shown, drag, evidence_at_rest, open_barn, place, put_sizes }
import ./plan
import ./puzzles { puzzles }

fn advice_at_rest(take game: Game) -> Advice {
  run_until_still(edit game)
  advise(game)
}

test "it says why several totals are still lit" {
  expect advice_at_rest(small_game(53, [6, 8])).text
    == "6 and 8 share the factor 2, so the same leftovers come round every 24 eggs. Swap one of them."
  expect advice_at_rest(small_game(53, [4, 9])).text
    == "No factor is shared, but the same leftovers come round every 36 eggs. Try a larger carton."
}

test "it points to the packer that has no chute, or to where a chute stops short" {
  (erased, trouble, remedy) = each(
    (chute, first_packer, "Drag a second belt out of packer 8, to bring its leftovers."),
    (Spot(chute + 2), Spot(chute + 1), "The leftovers' belt has to lead to it too."),
  )
  var game = small_game(53, [8, 9])
  erase(edit game, erased)
  text = "Packer 9 needs the whole heap, and packer 8 left 5 eggs over. {remedy}"
  expect advice_at_rest(game) == Advice { text, spot: trouble }
}

test "it points to cartons that need unpacking, and to an empty bay" {
  (cleared, trouble) = each((unpacker, Spot(second_packer - 1)), (second_packer, second_packer))
  var floor = small_game(53, [8, 9]).floor
  floor.place(cleared, :belt)
  expect advice_at_rest(Game(floor, 70, 53)).spot == trouble
}

test "a verdict names the remainder that a total disagrees with" {
  var game = small_game(53, [6, 8])
  run_until_still(edit game)
  expect verdict(game.field, 11) == "11 is out. In 8s it would leave 3, but the heap left 5."
  expect verdict(game.field, 29) == "29 is lit, since no remainder rules it out."
}

test "a sound line gets no warning, and its total isn't named early" {
  var game = small_game(53, [8, 9])
  while game.answer() is none {
    expect advise(game).spot is none and not advise(game).text.contains("53")
    game.tick()
  }
}

test "cartons of two sizes can't share a square, until an unpacker spills them"
    with test_tabs, Heaps = ChosenHeaps { title: "The first basket", totals: [53] } {
  set_time_limit(10m)
  tab = open_barn()
  tab.type("Puzzle", "1. The first basket")
  put_sizes(tab, [8, 4])
  drag(tab, [(0, 2), (5, 2)])
  drag(tab, [(3, 2), (3, 3), (8, 3), (8, 2), (5, 2)])
  expect evidence_at_rest(tab) == ["9 lit", "8s leave 5"]
  expect advice_shown(tab)
    == "Cartons of two sizes can't share a square. Unpack some of them first."

  place(tab, "Unpacker", 5, 2)
  expect advice_shown(tab) == "Run the belt on through packer 4."
}

// Builds each floor in turn, once the belts have stopped. It ends early if they loop for ever.
fn games_at_rest(floors: [Floor], limit: Total, total: Total) -> List<Game> {
  var game = Game(floors[0], limit, total), games = List<Game>()
  for floor in floors {
    game.rebuild(floor)
    if not settle(edit game) { break }
    games.push(game)
  }

  games
}

test "at rest, two heaps with the same clues get the same advice, on any floor" (seed: Int) {
  var rng = random.new(seed)
  puzzle = puzzles[rng.below(4)]
  sizes = List.filled_by(5, _ => puzzle.sizes[rng.below(puzzle.sizes.size)])
  var floors: List<Floor> = [plan.built_floor(puzzle.plan, sizes)]

  // The worst floor comes first, and is mended a step at a time.
  for _ in 0..4 { floors.insert(0, meddled(floors[0], puzzle.sizes, edit rng)) }
  for step, game in games_at_rest(floors, puzzle.limit, puzzle.draw_total(edit rng)) {
    rivals = game.field.lit.filter(total => total != game.stock.total and total > puzzle.limit / 3)
    rival = rng.choice(rivals) else continue
    twins = games_at_rest(floors[..step + 1], puzzle.limit, Total(rival))
    twin = twins.get(step) else continue
    if twin.field.clues == game.field.clues { expect advise(twin) == advise(game) }
  }
}

const packing_in_nines = "Packing in 9s. The remainder counts once the whole heap has arrived."

test "a line that has just been mended isn't to be poured again" {
  var game = small_game(53, [8, 9])
  erase(edit game, chute)
  run_until_still(edit game)
  game.rebuild(small_game(53, [8, 9]).floor)
  expect advise(game).text == packing_in_nines
}

test "a packer isn't short of leftovers that it has had" {
  var game = small_game(53, [8, 9])
  erase(edit game, unpacker)
  run_until_still(edit game)
  expect game.stock.stations[second_packer].taken == 5
  game.rebuild(small_game(53, [8, 9]).floor)
  erase(edit game, chute)
  game.tick()
  expect advise(game).text == packing_in_nines
}

test "eggs that circle for ever aren't waited for" {
  picture = """
    v < .   .  . .  . . . . .
    > ^ .   .  . .  . . . . .
    > ^ P>v U> > P> . . . . .
    . . >   >  ^ .  . . . . .
    . . .   .  . .  . . . . .
    """
  var floor = plan.built_floor(picture, [8]), game = Game(floor, 70, 53)
  for _ in 0..5 { game.tick() }
  floor.link(23, :east)
  game.rebuild(floor)
  for _ in 0..100 { game.tick() }
  expect advise(game).text
    == "Some eggs never reached packer 8, so its tray proves nothing. Pour again."
}

fn says_to_wait(advice: Advice) -> Bool {
  advice.text.starts_with("Packing in") or advice.text == "The heap is ready to pour."
}

test "it says to wait if that brings the next remainder, and never says so for ever" (seed: Int) {
  set_time_limit(5m)
  var rng = random.new(seed)
  puzzle = puzzles[rng.below(puzzles.size)]
  sound = plan.built_floor(puzzle.plan, rng.sample(puzzle.sizes, 5))
  var game = Game(sound, 2_000, Total(30 + rng.below(200)))
  for _ in 0..8 {
    game.rebuild(if rng.chance(0.4) { sound } else { meddled(game.floor, puzzle.sizes, edit rng) })
    for _ in 0..[0, 0, 1, 20, 60, 120][rng.below(6)] { game.tick() }

    // These come first, whatever the eggs would do.
    if game.answer() is not none or game.floor.next(hopper) is none { continue }
    if all_spots.any(spot => game.refusal_at(spot) is not none) { continue }

    awaited = game.floor.route(hopper).first_where(spot => {
      game.floor.tiles[spot].machine is :packer(_) and game.stock.clue_at(spot) is none
    }) else continue

    var later = copy game
    for _ in 0..200 { later.tick() }
    if later.stock.clue_at(awaited) is not none { expect says_to_wait(advise(game)) }
    expect not says_to_wait(advise(later))
  }
}
