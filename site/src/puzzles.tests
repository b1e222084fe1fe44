import json { Json }
import ./floor { Ground, Tile }
import ./game { Game }
import ./grid { Heading, all_spots, neighbor }
import ./helpers { run_until_still }
import ./station { Machine }

fn choices(shelf: [CartonSize], count: Int) -> List<List<CartonSize>> {
  if count == 0 { return [[]] }
  if shelf.is_empty() { return [] }
  choices(shelf[1..], count - 1).map(rest => rest + [shelf[0]]) + choices(shelf[1..], count)
}

// The choices that work for every heap, since no two totals are a multiple of all their sizes
// apart.
fn sure_choices(puzzle: Puzzle, count: Int) -> List<List<CartonSize>> {
  choices(puzzle.sizes, count).filter(sizes => {
    for gap in sizes[0]..puzzle.limit by sizes[0] {
      if sizes.all(size => gap % size == 0) { return false }
    }

    true
  })
}

test "each shelf has one sure choice, which fills the bays and shares no factor" {
  puzzle = puzzles[each(0..puzzles.size)]
  bays = plan.bare_floor(puzzle.plan).bays().size
  expect sure_choices(puzzle, bays - 1).is_empty()

  // The old riddle has to have its sixes, which happen to do the job of its threes as well.
  sure = sure_choices(puzzle, bays).filter(sizes => sizes != [7, 6, 5, 4])
  expect sure.size == 1
  expect sure[0].all(a => sure[0].all(b => a == b or a.gcd(b) == 1))
}

test "each plan carries the whole heap through every bay" {
  puzzle = puzzles[each(0..puzzles.size)]
  var rng = random.new(1)
  total = each(1, puzzle.draw_total(edit rng), puzzle.limit)
  sizes = sure_choices(puzzle, plan.bare_floor(puzzle.plan).bays().size)[0]

  var game = Game(plan.built_floor(puzzle.plan, sizes), puzzle.limit, total)
  run_until_still(edit game)
  expect game.field.clues.map(clue => clue.size) == sizes
  expect game.answer() == total
}

test "each shelf starts with its smallest carton, which is the one that the hen takes" {
  puzzle = puzzles[each(0..puzzles.size)]
  expect puzzle.sizes.min() == puzzle.sizes[0]
}

// A floor as it's saved, but with none of its rules.
data Scrawl is Json { tiles: List<Tile> }

// Gets as near to these tiles as a player could, with the puzzle's own tools.
fn built_by_hand(puzzle: Puzzle, tiles: [Tile]) -> Floor {
  var floor = plan.bare_floor(puzzle.plan)
  for spot in all_spots {
    machine = tiles[spot].machine
    if machine is not :packer(size) or puzzle.sizes.has(size) { floor.place(spot, machine) }
  }

  // A chute is a second belt, so it needs a first one, which is then erased.
  for bay in floor.bays() {
    chute = tiles[bay].chute else continue
    for heading in Heading.all.filter(other => other != chute) {
      if not floor.link(bay, heading) { continue }
      floor.link(bay, chute)
      floor.erase(neighbor(bay, heading) else panic("a belt left the floor"))
      break
    }
  }

  for spot in all_spots {
    if tiles[spot].machine == :unpacker { floor.place(spot, :unpacker) }
    if tiles[spot].exit is some(heading) { floor.link(spot, heading) }
  }

  floor
}

test "a floor is read back just if a player could have built it" (seed: Int) {
  var rng = random.new(seed)
  puzzle = puzzles[rng.below(puzzles.size)]
  sound = plan.built_floor(puzzle.plan, rng.sample(puzzle.sizes, 5))
  ways: List<Heading?> = [none, :east, :south, :west, :north]
  for _ in 0..20 {
    var tiles = sound.tiles
    for _ in 0..rng.below(3) {
      places = if rng.chance(0.4) { sound.bays() } else { all_spots }
      edit tile = tiles[places[rng.below(places.size)]]
      match rng.below(5) {
        0 => tile.ground = Ground.all[rng.below(3)]
        1 => tile.machine = if rng.chance(0.5) { Machine.belt } else { :unpacker }
        2 => tile.machine = :packer(2 + rng.below(29))
        3 => tile.exit = ways[rng.below(5)]
        else => tile.chute = ways[rng.below(5)]
      }
    }

    built = built_by_hand(puzzle, tiles)
    expect puzzle.read_floor(json.encode(Scrawl { tiles }))
      == if built.tiles == tiles { built } else { plan.bare_floor(puzzle.plan) }
  }
}

test "a text that isn't one of this puzzle's floors gives a bare one" {
  (market, riddle) = (puzzles[1], puzzles[2])
  line = plan.built_floor(riddle.plan, [4, 7, 3, 5])
  expect riddle.read_floor(json.encode(line)) == line
  text = each(
    "",
    "null",
    `{"tiles":[]}`,
    json.encode(line).first_bytes(900),
    json.encode(line).replace(`"packer":7`, `"packer":0`),
    json.encode(Scrawl { tiles: line.tiles[1..] }),
    json.encode(Scrawl { tiles: line.tiles + [Tile { ground: :paving }] }),
    json.encode(plan.built_floor(market.plan, [3, 4, 7])),
  )
  expect riddle.read_floor(text) == plan.bare_floor(riddle.plan)
}
