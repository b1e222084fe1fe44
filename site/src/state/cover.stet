// The switch that covers the board, and the person's attempt at this heap's count.
import storage
import ../attempt { Attempt }
import ./current

live switch = storage.slot("covered", false, on.outside_change: follow_board())
pub live is_switch_on = @switch.value
live wants_cloth = @is_switch_on and not current.is_club_night

pub var attempt = Attempt(false)
pub live is_covered = @attempt.is_covered()

// The attempt misses no change to the board or the switch.
tested claim @attempt.clues == current.game.field.clues and @attempt.wants_cloth == @wants_cloth

pub fn start_attempt() { @attempt = Attempt(@wants_cloth) }
pub fn follow_board() { @attempt.follow(current.game.field.clues, @wants_cloth) }

pub fn set_switch(is_on: Bool) {
  @switch.set(is_on)
  follow_board()
}

pub fn name_count(text: Str) { @attempt.name(text, current.game.field) }
pub fn show_step() { @attempt.show_step() }
