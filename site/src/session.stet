// The game that's being played, and all that a person can do to it.
import random
import extra/undo { History }
import widgets/toasts
import ./advice { advise }
import ./floor { Floor }
import ./game { Game }
import ./grid { Spot }
import ./plan
import ./puzzles { Puzzle, puzzles }
import ./station { Machine }
import ./stroke { Stroke }

// This is what a tap does. A drag lays a belt, unless the tool is the eraser.
pub type Tool = place(Machine) | eraser

pub var puzzle_number = 0
pub live puzzle = puzzles[@puzzle_number]
pub var game = new_game(puzzles[0])
pub var tool = Tool.place(:packer(puzzles[0].sizes[0]))
pub var is_fast = false
pub var is_paused = false
pub var history = History<Floor>.new(max_steps: 200)
pub live hint = advise(@game)
var drag: Stroke? = none

fn new_game(chosen: Puzzle) -> Game {
  var rng = random.new(Random.below(1_000_000_000))
  Game(plan.bare_floor(chosen.plan), chosen.limit, chosen.draw_total(edit rng))
}

pub fn open_puzzle(number: Int) {
  @puzzle_number = number
  @game = new_game(@puzzle)
  @tool = :place(:packer(@puzzle.sizes[0]))
  @drag = none
  @history.clear()
}

pub fn tick() { @game.tick() }
pub fn sweep() { @game.sweep() }
pub fn choose(chosen: Tool) { @tool = chosen }
pub fn toggle_fast() { @is_fast = not @is_fast }
pub fn toggle_pause() { @is_paused = not @is_paused }

pub fn press(spot: Spot, is_erasing: Bool) {
  @drag = Stroke(@game.floor, spot, is_erasing or @tool == :eraser)
  drag_to(spot)
}

pub fn drag_to(spot: Spot) {
  if edit @drag is some(held) {
    held.reach(spot)
    @game.rebuild(held.result())
  }
}

pub fn release() {
  finished = @drag.take() else return
  if finished.tapped() is some(spot) and @tool is :place(machine) { place(spot, machine) }
  if @game.floor != finished.before { @history.record(finished.before) }
}

// Tapping a machine with its own tool takes it off again.
fn place(spot: Spot, machine: Machine) {
  var changed = @game.floor
  if changed.place(spot, if changed.tiles[spot].machine == machine { :belt } else { machine }) {
    @game.rebuild(changed)
  } else if machine is :packer(_) {
    toasts.show("A packer needs one of the steel bays.", duration: 3s)
  }
}

pub fn undo_edit() {
  var earlier = @game.floor
  if @drag is none and @history.undo(edit earlier) { @game.rebuild(earlier) }
}
