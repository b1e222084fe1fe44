// The club's hen, who lays out a line one square at a time, just ahead of the eggs.
import ./floor { Floor }
import ./grid { Spot, heading_toward, hopper }
import ./station { Machine }

// `machine` goes on `to` before the belt does, so that no egg slips past it.
data Chore { from: Spot, to: Spot, machine: Machine }

pub type Builder { chores: List<Chore>, done: Size = 0 }

pub fn Builder.idle() -> Builder { Builder { chores: [] } }

// She lays the main line first, and then comes back for the chutes.
pub fn Builder.new(goal: Floor) -> Builder {
  main_line = goal.route(hopper)
  var chores = List<Chore>()
  for from in main_line {
    to = goal.next(from) else continue
    chores.push(Chore { from, to, machine: goal.tiles[to].machine })
  }

  for packer in main_line {
    start = goal.down_chute(packer) else continue
    var from = packer
    for to in goal.route(start) {
      chores.push(Chore { from, to, machine: goal.tiles[to].machine })
      if main_line.has(to) { break }
      from = to
    }
  }

  Builder { chores }
}

// The square that she'll work on next, unless she has finished.
pub fn Builder.spot(self) -> Spot? { @chores.get(@done)?.to }

// Her first step lays two squares, which gives her a lead.
pub fn Builder.work(edit self, edit floor: Floor) {
  squares = if @done == 0 { 2 } else { 1 }
  for _ in 0..squares {
    chore = @chores.get(@done) else return
    floor.place(chore.to, chore.machine)
    floor.link(chore.from, heading_toward(chore.from, chore.to))
    @done += 1
  }
}
