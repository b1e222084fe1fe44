// The numbers of the puzzles that have been solved in this browser.
import json { Json }
import storage
import ./session

data Solved { numbers: List<Int> = [] }
Solved is Json

live solved = storage.slot("solved", Solved {})

pub fn is_solved(number: Int) -> Bool { @solved.value.numbers.has(number) }

task remember {
  run while session.game.answer() is not none and session.puzzle_number != session.club_night

  number = session.puzzle_number
  @solved.change(it => if not it.numbers.has(number) { it.numbers.push(number) })
}
