// The numbers of the puzzles that have been solved in this browser.
import storage
import ./session

live solved = storage.slot("solved", List<Int>())

pub fn is_solved(number: Int) -> Bool { @solved.value.has(number) }

task remember {
  run while session.game.answer() is not none and session.puzzle_number != session.club_night

  number = session.puzzle_number
  @solved.change(it => if not it.has(number) { it.push(number) })
}
