// What would keep a fresh pour from getting the whole heap through the line, as far as some packer.
// This goes by the floor and the clues alone, so it can't give the total away.
import ./field { CartonSize, Clue }
import ./floor { Floor }
import ./grid { Spot, hopper }

// `spot` is where to mend it. A flaw `can_wait` if it only leaves eggs where a belt can fetch them.
pub data Flaw { reason: Text, spot: Spot, can_wait: Bool = false }

// `step` is how far along a belt it stands.
data Packer { spot: Spot, size: CartonSize, step: Int }

fn packers_on(floor: Floor, belt: [Spot]) -> List<Packer> {
  var packers = List<Packer>()
  for step, spot in belt {
    if floor.tiles[spot].machine is :packer(size) { packers.push(Packer { spot, size, step }) }
  }

  packers
}

// `goal` is the packer's own square, or the belt where eggs are waiting to get into it.
pub fn flaws_before(floor: Floor, clues: [Clue], goal: Spot) -> List<Flaw> {
  packer = if floor.tiles[goal].machine == :belt { floor.next(goal) else goal } else { goal }
  :packer(size) = floor.tiles[packer].machine else return []
  line = floor.route(hopper)
  length = line.find(packer) else return [
    Flaw { reason: "The line doesn't run through packer {size}.", spot: line[line.size - 1] },
  ]

  var flaws = List<Flaw>(), way_in = line[..length] + [goal]
  packers = packers_on(floor, line[..length + 1])
  for index in 1..packers.size {
    (earlier, later) = (packers[index - 1], packers[index])
    door = line[later.step - 1]
    if floor.last_machine(earlier.spot, door) != :unpacker {
      reason = "Packer {earlier.size}'s cartons need an unpacker before packer {later.size}."
      flaws.push(Flaw { reason, spot: door })
    }

    // Its second belt matters only if it's known to leave some eggs over.
    clue = clues.first_where(seen => seen.size == earlier.size and seen.left_over > 0) else continue
    chute = floor.down_chute(earlier.spot).map(start => floor.route(start)) else []
    reason = "Packer {earlier.size}'s leftovers need a belt straight to packer {later.size}."
    match packers_on(floor, chute).first() {
      none => flaws.push(Flaw { reason, spot: chute.last() else earlier.spot, can_wait: true })
      some(next) if next.spot == later.spot => way_in += chute[..next.step]
      some(next) if not line.has(next.spot) and clue.left_over % next.size > 0 => flaws.push(Flaw {
        reason: "Some eggs stop in packer {next.size}, so they never reach packer {size}.",
        spot: next.spot,
      })
      some(next) => flaws.push(Flaw { reason, spot: next.spot })
    }
  }

  // A loop jams the line before any leftovers set out, so it comes first.
  if comes_back_to(floor, packer, way_in) is some(spot) {
    flaws.insert(0, Flaw { reason: "The line loops back to packer {size}.", spot })
  }

  flaws
}

// The first square on a packer's way in that its own eggs come round to, and so block.
fn comes_back_to(floor: Floor, packer: Spot, way_in: [Spot]) -> Spot? {
  var is_boxed = true
  for spot in floor.route(packer)[1..] {
    machine = floor.tiles[spot].machine
    if machine is :packer(_) and (is_boxed or way_in.has(spot)) { return none }
    if way_in.has(spot) { return spot }
    if machine != :belt { is_boxed = machine != :unpacker }
  }

  none
}
