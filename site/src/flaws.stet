// What would keep a fresh pour from getting the whole heap through the line, as far as some packer.
// This goes by the floor and the clues alone, so it can't give the total away.
import ./field { Clue }
import ./floor { Floor, Packer }
import ./grid { Spot, hopper }

// `spot` is where to mend it. A flaw `can_wait` if it only leaves eggs where a belt can fetch them.
pub data Flaw { reason: Text, spot: Spot, can_wait: Bool = false }

// The first reason why a fresh pour wouldn't give a packer its clue.
pub fn flaw_before_clue(floor: Floor, clues: [Clue], goal: Packer) -> Flaw? {
  flaws_before(floor, clues, goal).first()
}

// The first flaw on the way to the packer that refuses the eggs on `jam`. A pour that clears the
// jam is worth it even if some leftovers then have to be fetched, so those alone don't count.
pub fn flaw_behind_jam(floor: Floor, clues: [Clue], jam: Spot) -> Flaw? {
  goal = try floor.packer_at(try floor.next(jam))
  flaws = flaws_before(floor, clues, goal, jam: jam)
  if flaws.all(flaw => flaw.can_wait) { none } else { flaws.first() }
}

// They come in the order that a pour would meet them. A loop jams the line before any leftovers set
// out, so it's first. `jam` is where any eggs are waiting to get into the goal.
fn flaws_before(floor: Floor, clues: [Clue], goal: Packer, jam: Spot? = none) -> List<Flaw> {
  line = floor.route(hopper)
  if not line.has(goal.spot) {
    reason = "The line doesn't run through packer {goal.size}."
    return [Flaw { reason, spot: line[line.size - 1] }]
  }

  legs = legs_before(floor, clues, line, goal)
  var way_in = legs.flat_map(leg => leg.leftovers_way()) + part_before(line, goal)
  if jam is some(spot) { way_in.push(spot) }

  var flaws = List<Flaw>()
  if loop_back(floor, goal, way_in) is some(flaw) { flaws.push(flaw) }
  for leg in legs {
    if missing_unpacker(floor, leg) is some(flaw) { flaws.push(flaw) }
    if stray_leftovers(leg, line, goal) is some(flaw) { flaws.push(flaw) }
  }

  flaws
}

// A stretch of the line from one packer to the next, whose `door` is the square just before it.
// `left_over` is 0 until a clue shows that `from` leaves some eggs. They take its `chute`, and
// `chute_packer` is the first packer that they come to.
data Leg {
  from: Packer,
  to: Packer,
  door: Spot,
  left_over: Int,
  chute: List<Spot> = [],
  chute_packer: Packer? = none,
}

fn Leg.new(floor: Floor, clues: [Clue], from: Packer, to: Packer, door: Spot) -> Leg {
  left_over = clues.first_where(clue => clue.size == from.size)?.left_over else 0
  start = floor.down_chute(from.spot) else return Leg { from, to, door, left_over }
  (chute, chute_packer) = (floor.route(start), floor.packers_from(start).first())
  Leg { from, to, door, left_over, chute, chute_packer }
}

fn legs_before(floor: Floor, clues: [Clue], line: [Spot], goal: Packer) -> List<Leg> {
  var legs = List<Leg>(), earlier: Packer? = none, door = hopper
  for spot in line {
    if floor.packer_at(spot) is some(to) {
      if earlier is some(from) { legs.push(Leg(floor, clues, from, to, door)) }
      if to == goal { break }
      earlier = to
    }

    door = spot
  }

  legs
}

// The squares that a belt runs through before it meets a packer.
fn part_before(belt: [Spot], packer: Packer) -> [Spot] {
  if belt.find(packer.spot) is some(length) { belt[..length] } else { belt }
}

// The squares by which its leftovers go straight to the next packer, if there are any and they do.
fn Leg.leftovers_way(self) -> List<Spot> {
  if @left_over > 0 and @chute_packer == @to { part_before(@chute, @to) } else { [] }
}

// The goal's own eggs come round to a square on its way in, and so block it.
fn loop_back(floor: Floor, goal: Packer, way_in: [Spot]) -> Flaw? {
  var is_boxed = true
  for spot in floor.route(goal.spot)[1..] {
    machine = floor.tiles[spot].machine
    if machine is :packer(_) and (is_boxed or way_in.has(spot)) { return none }
    if way_in.has(spot) {
      return Flaw { reason: "The line loops back to packer {goal.size}.", spot }
    }

    if machine != :belt { is_boxed = machine != :unpacker }
  }

  none
}

fn missing_unpacker(floor: Floor, leg: Leg) -> Flaw? {
  if floor.last_machine(leg.from.spot, leg.door) == :unpacker { return none }
  Flaw {
    reason: "Packer {leg.from.size}'s cartons need an unpacker before packer {leg.to.size}.",
    spot: leg.door,
  }
}

// A leg's leftovers don't go straight to its next packer.
fn stray_leftovers(leg: Leg, line: [Spot], goal: Packer) -> Flaw? {
  if leg.left_over == 0 or leg.chute_packer == leg.to { return none }

  reason = "Packer {leg.from.size}'s leftovers need a belt straight to packer {leg.to.size}."
  match leg.chute_packer {
    none => Flaw { reason, spot: leg.chute.last() else leg.from.spot, can_wait: true }
    some(spare) if not line.has(spare.spot) and leg.left_over % spare.size > 0 => Flaw {
      reason: "Some eggs stop in packer {spare.size}, so they never reach packer {goal.size}.",
      spot: spare.spot,
    }
    some(other) => Flaw { reason, spot: other.spot }
  }
}
