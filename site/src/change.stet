// One change that a person makes to the floor, and how Undo takes it back.
import ./floor { Floor }
import ./game { Game }

// `before` is the game just before the floor first changed, and `heap_number` is whose heap that
// had. Sweeping doesn't count if every egg was on the heap already.
pub type Change { before: Game, heap_number: Int, has_swept: Bool }

pub fn Change.new(take before: Game, heap_number: Int, will_sweep: Bool = false) -> Change {
  has_swept = will_sweep and not before.is_swept()
  Change { before, heap_number, has_swept }
}

// A drag does this at each square.
pub fn Change.rebuild(edit self, edit game: Game, take floor: Floor) {
  was_swept = game.is_swept()
  game.rebuild(floor)
  if game.is_swept() and not was_swept { @has_swept = true }
}

// Whether Undo has anything to bring back. A drag may sweep up the eggs, and then back up.
pub fn Change.is_step(self, floor: Floor) -> Bool {
  floor != @before.floor or (@has_swept and not @before.is_swept())
}

pub fn Change.take_back(self, edit game: Game, heap_number: Int) {
  if @has_swept and heap_number == @heap_number {
    game = @before
  } else {
    game.rebuild(@before.floor)
  }
}
