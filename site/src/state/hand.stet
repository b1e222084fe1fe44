// The tool that's chosen, and what a press, a drag or a tap does with it.
import widgets/toasts
import ../grid { Spot }
import ../station { Machine }
import ../stroke { Stroke }
import ./crew
import ./current
import ./edits

// This is what a tap does. A drag lays a belt, unless the tool is the eraser.
pub type Tool = place(Machine) | eraser

pub var tool = Tool.place(:unpacker)
var drag: Stroke? = none
pub live is_pressing = @drag is not none

// What a tap could have taken off its square, at the moment when it was pressed.
var removable_at_press: Machine? = none

pub fn choose(chosen: Tool) { @tool = chosen }

// A drag doesn't carry over to a puzzle that's just been opened, and a tool does only if it's one
// of that puzzle's sizes.
pub fn start() {
  @drag = none
  if @tool is not :place(:packer(size)) or not current.puzzle.sizes.has(size) {
    @tool = :place(:packer(current.puzzle.sizes[0]))
  }
}

// Any touch takes over from the club. In a puzzle, the hen waits to see what the press turns into.
pub fn press(spot: Spot, is_erasing: Bool) {
  end_stroke()
  if current.is_club_night { crew.step_back() }
  @drag = Stroke(current.game.floor, spot, is_erasing or @tool == :eraser)
  @removable_at_press = removable_at(spot)
  drag_to(spot)
}

// `spot` is none while the pointer is off the floor.
pub fn drag_to(spot: Spot?) {
  if edit @drag is some(held) {
    held.catch_up(current.game.floor)
    held.reach(spot)
    if held.has_drawn() {
      crew.step_back()
      edits.rebuild(held.result())
    }
  }
}

pub fn release() {
  if @drag?.tapped() is some(spot) and @tool is :place(machine) { place(spot, machine) }
  end_stroke()
}

// What a stroke has drawn or placed is one step of Undo, however it ends.
pub fn end_stroke() {
  @drag = none
  edits.finish()
}

// No tap takes a packer off while the hen works.
fn removable_at(spot: Spot) -> Machine? {
  machine = current.game.floor.tiles[spot].machine
  if machine is :packer(_) and crew.is_hen_working { none } else { machine }
}

// Tapping a machine with its own tool takes it off again. The hen may reach the square or finish in
// the middle of a tap, so both of its ends have to agree.
fn place(spot: Spot, machine: Machine) {
  takes_off = @removable_at_press == machine and removable_at(spot) == machine
  var changed = copy current.game.floor
  if changed.place(spot, if takes_off { :belt } else { machine }) {
    if machine is not :packer(_) { crew.step_back() }
    edits.rebuild(changed)
  } else if machine is :packer(_) {
    toasts.show("A packer needs one of the steel bays.", duration: 3s)
  }
}
