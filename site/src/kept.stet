// The floor that each puzzle was left with in this browser. Each has a key of its own, so damage to
// one costs no other, and tabs that are in different puzzles don't disturb each other.
import json
import widgets/toasts
import ./floor { Floor }
import ./plan
import ./puzzles { puzzles }

// Floors that the browser wouldn't save still last until a reload.
var unsaved = Map<Int, Floor>()

fn key_of(number: Int) -> Text { "floor/{number}" }

pub fn floor_of(number: Int) -> Floor {
  if @unsaved.get(number) is some(floor) { return floor }
  puzzle = puzzles[number - 1]
  text = Storage.get(:local, key_of(number)) else return plan.bare_floor(puzzle.plan)
  puzzle.read_floor(text)
}

pub fn keep(number: Int, floor: Floor) {
  if Storage.set(:local, key_of(number), json.encode(floor)) {
    _ = @unsaved.swap_remove(number)
    return
  }

  if not @unsaved.has(number) {
    toasts.show("This browser won't save the floor, so a reload will lose it.", kind: :warning)
  }

  @unsaved[number] = floor
}
