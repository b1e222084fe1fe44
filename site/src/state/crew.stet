// The hen who lays the belts, and the club that plays by itself on club night.
import random
import ../builder { Builder }
import ../club { Club }
import ./current

var hen = Builder.idle()
var host: Club? = none

// The square that the hen will work on next.
pub live work_site = @hen.spot()
pub live is_hen_working = @work_site is not none
pub live is_club_playing = @host is not none

// The club sets its hen to work at once. In a puzzle, she waits to be asked.
pub fn start(is_club_night: Bool) {
  var rng = random.new(Random.below(1_000_000_000))
  @host = if is_club_night { Club(current.round, edit rng) } else { none }
  @hen = if @host is some(members) { Builder(members.first_try) } else { Builder.idle() }
}

pub fn hire(take builder: Builder) { @hen = builder }

// The club and the hen leave the floor to the person.
pub fn step_back() {
  @host = none
  @hen = Builder.idle()
}

// Call this before each tick. What she lays is no step of Undo.
pub fn lay_belt() {
  if not @is_hen_working { return }
  var extended = copy current.game.floor
  @hen.work(edit extended)
  current.update((edit game) => game.rebuild(extended))
}

// Call this after each tick. It returns true once the club is ready for another heap.
pub fn ponder() -> Bool {
  edit @host is some(members) and current.update((edit game) => members.ponder(edit game))
}
