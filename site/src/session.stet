// What involves several of the files in state/: how the game stands, a tick, a change of puzzle,
// and the buttons that take the floor over.
import ./advice { advise }
import ./state/cover
import ./state/crew
import ./state/current
import ./state/edits
import ./state/hand

// Whether the page may give the count.
pub live is_counted = current.game.answer() is not none and not cover.is_covered

pub live hint = if crew.is_hen_working {
  advice.while_building(current.game)
} else {
  advise(current.game, is_club_night: current.is_club_night, is_covered: cover.is_covered)
}

// The club is content with the count, whatever sizes gave it.
pub live is_won = if current.is_club_night {
  current.game.answer() is not none
} else {
  @is_counted and current.game.field.solves_puzzle()
}

// The page opens with the club already at work.
task open_doors {
  open_puzzle(current.club_night)
  for _ in 0..20 { tick() }
}

pub fn open_puzzle(number: Int) {
  crew.start(number == current.club_night)
  current.open(number)
  hand.start()
  edits.forget()
}

pub fn next_round() {
  current.count_round()
  open_puzzle(current.club_night)
}

pub fn tick() {
  crew.lay_belt()
  current.update((edit game) => game.tick())
  edits.watch_belts()
  if crew.ponder() { next_round() }
}

pub fn ask_for_belts() {
  start_over()
  crew.hire(edits.start_afresh())
}

pub fn clear_floor() {
  start_over()
  edits.rebuild(current.bare_floor)
  edits.finish()
}

// Makes way for a change that replaces the whole floor.
fn start_over() {
  hand.end_stroke()
  crew.step_back()
}

pub fn undo_edit() {
  if hand.is_pressing or not edits.can_undo { return }
  crew.step_back()
  edits.undo()
}
