// One change that a person makes to the floor, and how Undo takes it back.
import ./floor { Floor }
import ./game { Game }

// An Undo that comes within this long of a change's end comes straight away.
const straight_away = 5s

// `before` is the game just before the floor first changed, and `heap_number` is whose heap that
// had. Sweeping doesn't count if every egg was on the heap already.
pub type Change { before: Game, heap_number: Int, has_swept: Bool }

pub fn Change.new(take before: Game, heap_number: Int, will_sweep: Bool = false) -> Change {
  has_swept = will_sweep and not before.is_swept()
  Change { before, heap_number, has_swept }
}

// A drag does this at each square.
pub fn Change.rebuild(edit self, edit game: Game, take floor: Floor) {
  if rebuild_sweeps(edit game, floor) { @has_swept = true }
}

// Rebuilds the floor, and returns whether that swept up any eggs.
fn rebuild_sweeps(edit game: Game, take floor: Floor) -> Bool {
  was_swept = game.is_swept()
  game.rebuild(floor)
  game.is_swept() and not was_swept
}

// Whether Undo has anything to bring back. A drag may sweep up the eggs, and then back up.
pub fn Change.is_step(self, floor: Floor) -> Bool {
  floor != @before.floor or (@has_swept and not @before.is_swept())
}

// Returns whether the eggs and the clues came back. `age` is the time since the change ended.
pub fn Change.take_back(self, edit game: Game, heap_number: Int, age: Duration) -> Bool {
  is_same_heap = heap_number == @heap_number
  if not (is_same_heap and @has_swept) {
    // Eggs run onto a belt even while it's being drawn, so taking it up may cost every clue.
    is_costly = rebuild_sweeps(edit game, @before.floor)
    if not (is_same_heap and is_costly and age < straight_away) { return false }
  }

  game = @before
  true
}
