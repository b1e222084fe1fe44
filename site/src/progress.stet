// The numbers of the puzzles that have been solved in this browser.
import json { Json }
import storage
import ./factors { share_no_factor }
import ./field { Field }
import ./session

data Solved { numbers: List<Int> = [] }
Solved is Json

// Gives a puzzle its tick, if this board earns one. No tick is ever taken away.
fn Solved.mark(edit self, number: Int, totals: Field) {
  spec is_earned = totals.lit.size == 1 and share_no_factor(totals.sizes())
  claim every other: Int {
    @numbers.has(other) == ((old @numbers).has(other) or (other == number and is_earned))
  }

  if totals.solves_puzzle() and not @numbers.has(number) { @numbers.push(number) }
}

live solved = storage.slot("solved", Solved {})

pub fn is_solved(number: Int) -> Bool { @solved.value.numbers.has(number) }

task remember {
  run while session.is_counted and session.puzzle_number != session.club_night

  (number, totals) = (session.puzzle_number, session.game.field)
  @solved.change(it => it.mark(number, totals))
}
