// The club's hen, who lays out a line one square at a time, just ahead of the eggs.
import ./floor { Floor, has_same_ground }
import ./game { Game }
import ./grid { Spot, heading_toward, hopper, spot_count }
import ./plan
import ./puzzles { Puzzle }
import ./station { Machine }

// `machine` goes on `to` before the belt does, so that no egg slips past it. A packer that's there
// already stays.
data Chore { from: Spot, to: Spot, machine: Machine }

pub type Builder { chores: List<Chore>, done: Size = 0 }

pub fn Builder.idle() -> Builder { Builder { chores: [] } }

// She lays the main line first, and then comes back for the chutes.
pub fn Builder.new(goal: Floor) -> Builder {
  main_line = goal.route(hopper)
  var chores = List<Chore>()
  for from in main_line {
    to = goal.next(from) else continue
    chores.push(Chore { from, to, machine: goal.tiles[to].machine })
  }

  for packer in main_line {
    start = goal.down_chute(packer) else continue
    var from = packer
    for to in goal.route(start) {
      chores.push(Chore { from, to, machine: goal.tiles[to].machine })
      if main_line.has(to) { break }
      from = to
    }
  }

  Builder { chores }
}

spec fn keeps_packers(before: Floor, after: Floor) -> Bool {
  every spot in 0..spot_count {
    if before.tiles[spot].machine is :packer(size) { after.tiles[spot].machine == :packer(size) }
  }
}

// Clears the way for a puzzle's line, and returns the hen who'll lay it. She gives any empty bay
// the smallest carton, so the choice of sizes is still the player's.
pub fn start_afresh(edit game: Game, puzzle: Puzzle) -> Builder {
  claim keeps_packers(old game.floor, game.floor)
  claim has_same_ground(game.floor, old game.floor)

  game.rebuild(game.floor.packers_only())
  game.sweep()
  Builder(plan.built_floor(puzzle.plan, List.filled(game.floor.bays().size, puzzle.sizes[0])))
}

// The square that she'll work on next, unless she has finished.
pub fn Builder.spot(self) -> Spot? { @chores.get(@done)?.to }

// Her first step lays two squares, which gives her a lead.
pub fn Builder.work(edit self, edit floor: Floor) {
  claim keeps_packers(old floor, floor)
  claim has_same_ground(floor, old floor)

  squares = if @done == 0 { 2 } else { 1 }
  for _ in 0..squares {
    chore = @chores.get(@done) else return
    if floor.tiles[chore.to].machine is not :packer(_) { floor.place(chore.to, chore.machine) }
    floor.link(chore.from, heading_toward(chore.from, chore.to))
    @done += 1
  }
}
