// The puzzle that's open, and its heap and floor. Only this file can change the game.
import ../club { club_puzzle }
import ../floor { Floor }
import ../game { Game }
import ../heaps { Heaps }
import ../kept
import ../plan
import ../puzzles { Puzzle, puzzles }
import ./cover

// The puzzles are numbered from 1.
pub const club_night = 0

pub var puzzle_number = club_night
pub live is_club_night = @puzzle_number == club_night

// Which of the club's heaps is being counted.
pub var round = 0

pub live puzzle = if @is_club_night { club_puzzle(@round) } else { puzzles[@puzzle_number - 1] }
pub live bare_floor = plan.bare_floor(@puzzle.plan)

pub var game = new_game(club_puzzle(0), plan.bare_floor(club_puzzle(0).plan))
pub live is_bare = @game.floor == @bare_floor

// This tells one heap from the next, even if they have the same total.
pub var heap_number = 0

// Nothing brings in another puzzle's floor or cartons, as an old step of Undo or a held drag might.
// So a floor that's kept can always be read back.
tested claim @puzzle.allows(@game.floor) and @game.field.limit == @puzzle.limit

fn new_game(chosen: Puzzle, take floor: Floor) -> Game {
  Game(floor, chosen.limit, Heaps.draw(chosen))
}

fn draw_heap(take floor: Floor) {
  @game = new_game(@puzzle, floor)
  @heap_number += 1
  cover.start_attempt()
}

pub fn open(number: Int) {
  @puzzle_number = number
  draw_heap(if @is_club_night { @bare_floor } else { kept.floor_of(number) })
}

pub fn count_round() { @round += 1 }

// The floor, the hen and Undo stay as they are.
pub fn another_heap() { draw_heap(@game.floor) }

// Whatever happens to a heap goes through here, so that the cloth follows the board and the floor
// is kept. It's kept only if it changes or the person works on it, so just looking at one never
// saves over another tab's work.
pub fn update<R>(alter: fn(edit Game) -> R, is_by_hand: Bool = false) -> R {
  was = @game.floor
  outcome = alter(edit @game)
  cover.follow_board()
  if not @is_club_night and (is_by_hand or @game.floor != was) {
    kept.keep(@puzzle_number, @game.floor)
  }

  outcome
}

pub fn pour_again() { update((edit poured) => poured.sweep()) }
