// One change that a person makes to the floor, and how Undo takes it back.
import ./builder { Builder }
import ./floor { Floor }
import ./game { Game, moves_no_egg, spares }
import ./grid { Spot, hopper, spot_count }
import ./moves { Move }
import ./puzzles { Puzzle }

// An Undo that comes within this long of a change's end comes straight away.
const straight_away = 5s

// `before` is the game just before the floor first changed, and `heap_number` says which heap that
// had. Sweeping doesn't count if every egg was on the heap already. Eggs have strayed if any took a
// belt that wasn't there before, while the change was still being made.
pub type Change {
  before: Game,
  heap_number: Int,
  has_swept: Bool = false,
  has_strayed: Bool = false,
}

pub fn Change.new(take before: Game, heap_number: Int) -> Change {
  claim identical(result.before, before) and result.heap_number == heap_number
  claim not result.has_swept

  Change { before, heap_number }
}

// Every egg is on the heap, and the board has no clues.
fn is_unpoured(game: Game) -> Bool {
  game.stock.stations[hopper].load.eggs() == game.stock.total and game.field.clues.is_empty()
}

// A drag does this at each square.
pub fn Change.rebuild(edit self, edit game: Game, take floor: Floor) {
  claim game.floor == floor and game.stock.total == old game.stock.total
  claim identical(@before, old @before) and @heap_number == old @heap_number
  claim @has_swept == (old @has_swept or not has_same_progress(old game, game))

  // A change that isn't a step of Undo has cost nothing, so there's nothing to take back.
  claim if identical(old game, @before) and not @is_step(game.floor) {
    game.floor == @before.floor and has_same_progress(@before, game)
  }

  if rebuild_sweeps(edit game, floor) { @has_swept = true }
}

// Sweeps up the eggs to make way for a puzzle's line, and returns the hen who'll lay it.
pub fn Change.start_afresh(edit self, edit game: Game, puzzle: Puzzle) -> Builder {
  claim is_unpoured(game) and game.stock.total == old game.stock.total
  claim identical(@before, old @before) and @heap_number == old @heap_number
  claim @has_swept == (old @has_swept or not is_unpoured(old game))

  if not is_unpoured(game) { @has_swept = true }
  builder.start_afresh(edit game, puzzle)
}

// The belts run on under a drag, so it does this after each tick.
pub fn Change.watch(edit self, moves: [Move]) {
  claim identical(self, Change { ..old self, has_strayed: @has_strayed })

  for move in moves {
    ways = [@before.floor.next(move.from), @before.floor.down_chute(move.from)]
    if not ways.has(move.to) { @has_strayed = true }
  }
}

// The clues are the same, and so is the number of eggs on each square.
spec fn has_same_progress(one: Game, other: Game) -> Bool {
  one.field.clues == other.field.clues and moves_no_egg(one.stock, other.stock)
}

// Rebuilds the floor, and returns whether that swept up any eggs.
fn rebuild_sweeps(edit game: Game, take floor: Floor) -> Bool {
  claim game.floor == floor and game.stock.total == old game.stock.total
  claim result != has_same_progress(old game, game)
  claim if result { is_unpoured(game) }

  was_unpoured = is_unpoured(game)
  proof leaves_floor_empty(game)
  game.rebuild(floor)
  is_unpoured(game) and not was_unpoured
}

proof fn leaves_floor_empty(game: Game) {
  claim if is_unpoured(game) {
    every spot in 0..spot_count {
      game.stock.stations[spot].load.eggs() == if spot == hopper { game.stock.total } else { 0 }
    }
  }
}

// Whether Undo has anything to bring back. A drag may sweep up the eggs or lead them astray, and
// then back up. But if they were all on the heap when it began, sweeping only put them back there.
pub fn Change.is_step(self, floor: Floor) -> Bool {
  floor != @before.floor or @has_strayed or (@has_swept and not is_unpoured(@before))
}

// Returns whether the eggs and the clues came back. `age` is the time since the change ended, less
// any that was spent paused.
pub fn Change.take_back(self, edit game: Game, heap_number: Int, age: Duration) -> Bool {
  require heap_number != @heap_number or game.stock.total == @before.stock.total
  claim game.floor == @before.floor and game.stock.total == old game.stock.total
  claim if result {
    identical(game, @before)
  } else {
    is_unpoured(game) or has_same_progress(old game, game)
  }

  // What was swept up comes back, unless it was of another heap.
  claim if heap_number != @heap_number { not result } else if @has_swept { result }

  // A prompt Undo puts everything back, wherever the eggs have got to.
  claim if heap_number == @heap_number and age <= 5s { identical(game, @before) }

  // No Undo sweeps up this heap's eggs, however late it comes.
  claim if heap_number == @heap_number { result or has_same_progress(old game, game) }

  // A late one leaves the eggs running, if the earlier floor has room for them where they are.
  spec is_harmless = every spot: Spot { spares(old game.stock.stations[spot], @before.floor, spot) }
  claim if not @has_swept and age > 5s and is_harmless { not result }

  // Another heap's eggs never come back, so just the floor does.
  if heap_number != @heap_number {
    game.rebuild(@before.floor)
    return false
  }

  // Everything comes back if the change swept up the eggs, or if it's undone straight away.
  if @has_swept or age <= straight_away {
    game = @before
    return true
  }

  // Otherwise the eggs run on, unless they've gone where the earlier floor would sweep them up.
  is_costly = rebuild_sweeps(edit game, @before.floor)
  if is_costly { game = @before }
  is_costly
}
