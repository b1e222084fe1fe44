// The game that's being played, and all that a person can do to it.
import random { Rng }
import widgets/toasts
import ./advice { advise }
import ./builder { Builder }
import ./club { Club }
import ./grid { Spot }
import ./state/cover
import ./state/current
import ./state/edits
import ./station { Machine }
import ./stroke { Stroke }

// This is what a tap does. A drag lays a belt, unless the tool is the eraser.
pub type Tool = place(Machine) | eraser

pub var hen = Builder.idle()
pub var host: Club? = none
pub var tool = Tool.place(:unpacker)
var drag: Stroke? = none

// Whether the page may give the count.
pub live is_counted = current.game.answer() is not none and not cover.is_covered

pub live hint = if @hen.spot() is none {
  advise(current.game, is_club_night: current.is_club_night, is_covered: cover.is_covered)
} else {
  advice.while_building(current.game)
}

// The club is content with the count, whatever sizes gave it.
pub live is_won = if current.is_club_night {
  current.game.answer() is not none
} else {
  @is_counted and current.game.field.solves_puzzle()
}

// What a tap could have taken off its square, at the moment when it was pressed.
var removable_at_press: Machine? = none

fn dice() -> Rng { random.new(Random.below(1_000_000_000)) }

// The page opens with the club already at work.
task open_doors {
  open_puzzle(current.club_night)
  for _ in 0..20 { tick() }
}

pub fn open_puzzle(number: Int) {
  var rng = dice()
  current.open(number)
  @host = if current.is_club_night { Club(current.round, edit rng) } else { none }
  @hen = if @host is some(members) { Builder(members.first_try) } else { Builder.idle() }
  if @tool is not :place(:packer(size)) or not current.puzzle.sizes.has(size) {
    @tool = :place(:packer(current.puzzle.sizes[0]))
  }

  @drag = none
  edits.forget()
}

pub fn next_round() {
  current.count_round()
  open_puzzle(current.club_night)
}

pub fn tick() {
  if @hen.spot() is not none {
    var extended = current.game.floor
    @hen.work(edit extended)
    current.update((edit game) => game.rebuild(extended))
  }

  current.update((edit game) => game.tick())
  edits.watch_belts()
  is_round_over =
    edit @host is some(members) and current.update((edit game) => members.ponder(edit game))
  if is_round_over { next_round() }
}

pub fn ask_for_belts() {
  start_over()
  @hen = edits.start_afresh()
}

pub fn clear_floor() {
  start_over()
  edits.rebuild(current.bare_floor)
  edits.finish()
}

// Makes way for a change that replaces the whole floor.
fn start_over() {
  end_stroke()
  take_over()
}

// The club and the hen step back, and leave the floor to the person.
fn take_over() {
  @host = none
  @hen = Builder.idle()
}

pub fn choose(chosen: Tool) { @tool = chosen }

// Any touch takes over from the club. In a puzzle, the hen waits to see what the press turns into.
pub fn press(spot: Spot, is_erasing: Bool) {
  end_stroke()
  if current.is_club_night { take_over() }
  @drag = Stroke(current.game.floor, spot, is_erasing or @tool == :eraser)
  @removable_at_press = removable_at(spot)
  drag_to(spot)
}

// `spot` is none while the pointer is off the floor.
pub fn drag_to(spot: Spot?) {
  if edit @drag is some(held) {
    held.catch_up(current.game.floor)
    held.reach(spot)
    if held.has_drawn() {
      take_over()
      edits.rebuild(held.result())
    }
  }
}

pub fn release() {
  if @drag?.tapped() is some(spot) and @tool is :place(machine) { place(spot, machine) }
  end_stroke()
}

// What a stroke has drawn or placed is one step of Undo, however it ends.
pub fn end_stroke() {
  @drag = none
  edits.finish()
}

// No tap takes a packer off while the hen works.
fn removable_at(spot: Spot) -> Machine? {
  machine = current.game.floor.tiles[spot].machine
  if machine is :packer(_) and @hen.spot() is not none { none } else { machine }
}

// Tapping a machine with its own tool takes it off again. The hen may reach the square or finish in
// the middle of a tap, so both of its ends have to agree.
fn place(spot: Spot, machine: Machine) {
  takes_off = @removable_at_press == machine and removable_at(spot) == machine
  var changed = copy current.game.floor
  if changed.place(spot, if takes_off { :belt } else { machine }) {
    if machine is not :packer(_) { take_over() }
    edits.rebuild(changed)
  } else if machine is :packer(_) {
    toasts.show("A packer needs one of the steel bays.", duration: 3s)
  }
}

pub fn undo_edit() {
  if @drag is none and edits.can_undo {
    take_over()
    edits.undo()
  }
}
