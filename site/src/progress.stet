// The numbers of the puzzles that have been solved in this browser, and of those with a star.
import json { Json }
import storage
import ./attempt { Attempt }
import ./factors { share_no_factor }
import ./field { Field }
import ./session
import ./state/cover
import ./state/current

data Solved { numbers: List<Int> = [] }
Solved is Json

// Gives a puzzle its tick, if this board earns one. No tick is ever taken away.
fn Solved.mark(edit self, number: Int, totals: Field) {
  spec is_earned = totals.lit.size == 1 and share_no_factor(totals.sizes())
  claim every other: Int {
    @numbers.has(other) == ((old @numbers).has(other) or (other == number and is_earned))
  }

  if totals.solves_puzzle() and not @numbers.has(number) { @numbers.push(number) }
}

// Stars have a slot of their own, since a tab of the page from before there were any would drop
// them as it saved a tick.
data Starred { numbers: List<Int> = [] }
Starred is Json

// Gives a puzzle its star, if this attempt won one. No star is ever taken away.
fn Starred.mark(edit self, number: Int, attempt: Attempt) {
  claim every other: Int {
    @numbers.has(other)
      == ((old @numbers).has(other) or (other == number and attempt.chance == :won))
  }

  if attempt.chance == :won and not @numbers.has(number) { @numbers.push(number) }
}

live solved = storage.slot("solved", Solved {})
live starred = storage.slot("starred", Starred {})

pub fn is_solved(number: Int) -> Bool { @solved.value.numbers.has(number) }
pub fn has_star(number: Int) -> Bool { @starred.value.numbers.has(number) }

// Undo can go straight from one counted board to another.
task remember {
  run while session.is_counted and not current.is_club_night
  restart on current.game.field.clues

  (number, totals, latest) = (current.puzzle_number, current.game.field, cover.attempt)
  @solved.change(it => it.mark(number, totals))
  @starred.change(it => it.mark(number, latest))
}
