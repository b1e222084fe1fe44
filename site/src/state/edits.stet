// The person's changes to the floor, and the steps of Undo that they become.
import extra/undo { History }
import ../builder { Builder }
import ../change { Change }
import ../floor { Floor }
import ../game { Game }
import ./clock
import ./current

// `ended_at` is by the clock that leaves out pauses.
data Step { change: Change, ended_at: MonotonicTime }

// As a History gives back a step, it takes another in exchange, to keep for Redo. There's no Redo
// here, so the steps are optional, and it's given none.
var history = History<Step?>.new(max_steps: 200)
pub live can_undo = @history.can_undo()

// What the person is doing to the floor, from when that first changes it until it's a step of Undo.
var unfinished: Change? = none

// How many times Undo has brought back a board in place of another.
pub var comebacks = 0

// Each of the person's changes goes through here, so that Undo can take it back.
fn make<R>(alter: fn(edit Change, edit Game) -> R) -> R {
  var change = @unfinished.take() else Change(current.game, current.heap_number)
  outcome = current.update((edit game) => alter(edit change, edit game), is_by_hand: true)
  @unfinished = change
  outcome
}

// Begins a change, or adds to the one that's unfinished.
pub fn rebuild(floor: Floor) {
  if floor != current.game.floor {
    make((edit change, edit game) => change.rebuild(edit game, floor))
  }
}

// Clears the way for the puzzle's line, and returns the hen who'll lay it. That's a step even if it
// has changed nothing yet, since Undo also takes up what she goes on to lay.
pub fn start_afresh() -> Builder {
  puzzle = current.puzzle
  hen = make((edit change, edit game) => change.start_afresh(edit game, puzzle))
  if @unfinished.take() is some(change) { record(change) }
  hen
}

// Call this after each tick.
pub fn watch_belts() {
  if edit @unfinished is some(change) { change.watch(current.game.moves) }
}

pub fn finish() {
  change = @unfinished.take() else return
  if change.is_step(current.game.floor) { record(change) }
}

fn record(take change: Change) {
  @history.record(Step { change, ended_at: clock.play_time() })
}

pub fn undo() {
  var latest: Step? = none
  @history.undo(edit latest)
  step = latest else return
  (heap_number, clues) = (current.heap_number, current.game.field.clues)
  age = clock.play_time() - step.ended_at
  is_back = current.update((edit game) => step.change.take_back(edit game, heap_number, age))
  if is_back and current.game.field.clues != clues { @comebacks += 1 }
}

pub fn forget() {
  @unfinished = none
  @history.clear()
}
