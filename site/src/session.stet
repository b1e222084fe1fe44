// The game that's being played, and all that a person can do to it.
import random { Rng }
import storage
import extra/undo { History }
import widgets/toasts
import ./advice { advise }
import ./attempt { Attempt }
import ./builder { Builder }
import ./change { Change }
import ./club { Club, club_puzzle }
import ./floor { Floor }
import ./game { Game }
import ./grid { Spot }
import ./heaps { Heaps }
import ./kept
import ./plan
import ./puzzles { Puzzle, puzzles }
import ./station { Machine }
import ./stroke { Stroke }

// This is what a tap does. A drag lays a belt, unless the tool is the eraser.
pub type Tool = place(Machine) | eraser

// The puzzles are numbered from 1.
pub const club_night = 0

pub var puzzle_number = club_night
var round = 0

pub live puzzle = if @puzzle_number == club_night {
  club_puzzle(@round)
} else {
  puzzles[@puzzle_number - 1]
}

live bare_floor = plan.bare_floor(@puzzle.plan)

pub var game = new_game(club_puzzle(0), plan.bare_floor(club_puzzle(0).plan))
pub var hen = Builder.idle()
pub var host: Club? = none
pub var tool = Tool.place(:unpacker)
pub var is_fast = false
var paused_at: MonotonicTime? = none
var time_paused = 0s
pub live is_paused = @paused_at is not none
pub live is_bare = @game.floor == @bare_floor
var drag: Stroke? = none

// Each step of Undo is a change, and the `play_time` when it ended.
pub var history = History<(Change, MonotonicTime)>.new(max_steps: 200)

// What the person is doing to the floor, from when that first changes it until it's a step of Undo.
var unfinished: Change? = none

// How many times Undo has brought back a board in place of another.
pub var comebacks = 0

live cover_switch = storage.slot("covered", false, on.outside_change: follow_board())
pub live is_switch_on = @cover_switch.value
live wants_cloth = @is_switch_on and @puzzle_number != club_night

// This tells one heap from the next, even if they have the same total.
pub var heap_number = 0
pub var attempt = Attempt(false)
pub live is_covered = @attempt.is_covered()

// Whether the page may give the count.
pub live is_counted = @game.answer() is not none and not @is_covered

pub live hint = if @hen.spot() is none {
  advise(@game, is_club_night: @puzzle_number == club_night, is_covered: @is_covered)
} else {
  advice.while_building(@game)
}

// The club is content with the count, whatever sizes gave it.
pub live is_won = if @puzzle_number == club_night {
  @game.answer() is not none
} else {
  @is_counted and @game.field.solves_puzzle()
}

// What a tap could have taken off its square, at the moment when it was pressed.
var removable_at_press: Machine? = none

// Nothing brings in another puzzle's floor or cartons, as an old step of Undo or a held drag might.
// So a floor that's kept can always be read back.
tested claim @puzzle.allows(@game.floor) and @game.field.limit == @puzzle.limit

// The attempt misses no change to the board or the switch.
tested claim @attempt.clues == @game.field.clues and @attempt.wants_cloth == @wants_cloth

fn follow_board() { @attempt.follow(@game.field.clues, @wants_cloth) }

// This clock stands still while the game is paused.
fn play_time() -> MonotonicTime { (@paused_at else Clock.monotonic()) - @time_paused }

fn dice() -> Rng { random.new(Random.below(1_000_000_000)) }

fn new_game(chosen: Puzzle, take floor: Floor) -> Game {
  Game(floor, chosen.limit, Heaps.draw(chosen))
}

fn draw_heap(take floor: Floor) {
  @game = new_game(@puzzle, floor)
  @heap_number += 1
  @attempt = Attempt(@wants_cloth)
}

// A floor is kept as it changes, so just looking at one never saves over another tab's work.
fn follow_floor(was: Floor) {
  follow_board()
  if @game.floor != was { keep_floor() }
}

// The person's changes go through here, so that Undo can take them back.
fn rebuild(take floor: Floor) {
  was = @game.floor
  if floor == was { return }
  var latest = @unfinished.take() else Change(@game, @heap_number)
  latest.rebuild(edit @game, floor)
  @unfinished = latest
  follow_floor(was)
}

fn finish_change() {
  latest = @unfinished.take() else return
  if latest.is_step(@game.floor) { @history.record((latest, play_time())) }
}

fn keep_floor() {
  if @puzzle_number != club_night { kept.keep(@puzzle_number, @game.floor) }
}

// The page opens with the club already at work.
task open_doors {
  open_puzzle(club_night)
  for _ in 0..20 { tick() }
}

pub fn open_puzzle(number: Int) {
  var rng = dice()
  @puzzle_number = number
  draw_heap(if number == club_night { @bare_floor } else { kept.floor_of(number) })
  @host = if number == club_night { Club(@round, edit rng) } else { none }
  @hen = if @host is some(members) { Builder(members.first_try) } else { Builder.idle() }
  if @tool is not :place(:packer(size)) or not @puzzle.sizes.has(size) {
    @tool = :place(:packer(@puzzle.sizes[0]))
  }

  @drag = none
  @unfinished = none
  @history.clear()
}

// The floor, the hen and Undo stay as they are.
pub fn another_heap() { draw_heap(@game.floor) }

pub fn next_round() {
  @round += 1
  open_puzzle(club_night)
}

pub fn tick() {
  if @hen.spot() is not none {
    was = @game.floor
    var extended = was
    @hen.work(edit extended)
    @game.rebuild(extended)
    follow_floor(was)
  }

  @game.tick()
  if edit @unfinished is some(latest) { latest.watch(@game.moves) }
  is_round_over = if edit @host is some(members) { members.ponder(edit @game) } else { false }
  follow_board()
  if is_round_over { next_round() }
}

pub fn ask_for_belts() {
  start_over()
  @history.record((Change(@game, @heap_number, will_sweep: true), play_time()))
  @hen = builder.start_afresh(edit @game, @puzzle)
  follow_board()
  keep_floor()
}

pub fn clear_floor() {
  start_over()
  rebuild(@bare_floor)
  finish_change()
}

// Makes way for a change that replaces the whole floor.
fn start_over() {
  end_stroke()
  take_over()
}

// The club and the hen step back, and leave the floor to the person.
fn take_over() {
  @host = none
  @hen = Builder.idle()
}

pub fn sweep() {
  @game.sweep()
  follow_board()
}

pub fn set_switch(is_on: Bool) {
  @cover_switch.set(is_on)
  follow_board()
}

pub fn name_count(text: Str) { @attempt.name(text, @game.field) }
pub fn show_step() { @attempt.show_step() }
pub fn choose(chosen: Tool) { @tool = chosen }
pub fn toggle_fast() { @is_fast = not @is_fast }

pub fn toggle_pause() {
  if @paused_at.take() is some(start) {
    @time_paused += Clock.monotonic() - start
  } else {
    @paused_at = Clock.monotonic()
  }
}

// Any touch takes over from the club. In a puzzle, the hen waits to see what the press turns into.
pub fn press(spot: Spot, is_erasing: Bool) {
  end_stroke()
  if @puzzle_number == club_night { take_over() }
  @drag = Stroke(@game.floor, spot, is_erasing or @tool == :eraser)
  @removable_at_press = removable_at(spot)
  drag_to(spot)
}

// `spot` is none while the pointer is off the floor.
pub fn drag_to(spot: Spot?) {
  if edit @drag is some(held) {
    held.catch_up(@game.floor)
    held.reach(spot)
    if held.has_drawn() {
      take_over()
      rebuild(held.result())
    }
  }
}

pub fn release() {
  if @drag?.tapped() is some(spot) and @tool is :place(machine) { place(spot, machine) }
  end_stroke()
}

// What a stroke has drawn or placed is one step of Undo, however it ends.
pub fn end_stroke() {
  @drag = none
  finish_change()
}

// No tap takes a packer off while the hen works.
fn removable_at(spot: Spot) -> Machine? {
  machine = @game.floor.tiles[spot].machine
  if machine is :packer(_) and @hen.spot() is not none { none } else { machine }
}

// Tapping a machine with its own tool takes it off again. The hen may reach the square or finish in
// the middle of a tap, so both of its ends have to agree.
fn place(spot: Spot, machine: Machine) {
  takes_off = @removable_at_press == machine and removable_at(spot) == machine
  var changed = @game.floor
  if changed.place(spot, if takes_off { :belt } else { machine }) {
    if machine is not :packer(_) { take_over() }
    rebuild(changed)
  } else if machine is :packer(_) {
    toasts.show("A packer needs one of the steel bays.", duration: 3s)
  }
}

pub fn undo_edit() {
  (was, clues, now) = (@game.floor, @game.field.clues, play_time())
  var step = (Change(@game, @heap_number), now)
  if @drag is none and @history.undo(edit step) {
    (latest, ended_at) = step
    take_over()
    is_back = latest.take_back(edit @game, @heap_number, now - ended_at)
    if is_back and @game.field.clues != clues { @comebacks += 1 }
    follow_floor(was)
  }
}
