// A few words on how things stand, and on what to do next.
import ./factors { share_no_factor }
import ./field { CartonSize, Field, comes_round_every }
import ./flaws { Flaw, flaw_before_clue, flaw_behind_jam }
import ./floor { Floor, Packer }
import ./game { Game }
import ./grid { Spot, all_spots, hopper, spot_count }
import ./station { Refusal, Station }
import ./stock { Stock }

part proofs/advice

// `spot` is the square that needs attention, if there is one.
pub data Advice { text: Text, spot: Spot? = none }

// The most pressing matter comes first.
pub fn advise(game: Game, is_club_night: Bool = false, is_covered: Bool = false) -> Advice {
  claim if is_covered and game.field.lit.size == 1 {
    result == Advice { text: "The remainders settle it. Name the count." }
  }

  if game.answer() is some(total) {
    if is_covered {
      return Advice { text: "The remainders settle it. Name the count." }
    }

    count = "The heap has exactly {total.with_commas()} eggs"
    if not is_club_night and sharing(game.field) is some(fault) {
      return Advice { text: "{count}, but {fault}. Swap one of them to solve the puzzle." }
    }

    return Advice { text: "One total is left lit. {count}!" }
  }

  if game.floor.next(hopper) is none {
    limit = game.field.limit.with_commas()
    return Advice {
      text: "There are at most {limit} eggs. Drag a belt from the copper hopper through a steel bay.",
      spot: hopper,
    }
  }

  jam(game)
    else pouring(game)
    else stranded_leftovers(game)
    else shared_factor(game.field)
    else idle_bay(game)
    else too_small(game.field)
}

// The advice says just to pour again only if the line has no flaw that would make that futile.
fn pour_again(why: Str, spot: Spot, flaw: Flaw?) -> Advice {
  match flaw {
    none => Advice { text: "{why} Pour again.", spot }
    some(found) => Advice {
      text: "{found.reason} Mend the line, and pour again.",
      spot: found.spot,
    }
  }
}

// The advice keeps the total hidden. It goes by where there are eggs, and never by how many.
pub proof fn counts_no_eggs(one: Game, other: Game, is_club_night: Bool, is_covered: Bool) {
  require looks_alike(one, other)
  claim if advise(one, is_club_night, is_covered) returns said {
    if advise(other, is_club_night, is_covered) returns again { said == again }
  }

  claim while_building(one) == while_building(other)

  same_jam(one, other)
  same_pouring(one, other)
  same_idle_bay(one, other)
  same_stranded_leftovers(one, other)
}

spec fn looks_alike(one: Game, other: Game) -> Bool {
  identical(one.floor, other.floor)
    and identical(one.field, other.field)
    and one.moves.is_empty() == other.moves.is_empty()
    and every spot: Spot {
      one.stock.clue_at(spot) == other.stock.clue_at(spot)
        and holds_alike(one.stock.stations[spot], other.stock.stations[spot])
    }
}

spec fn holds_alike(one: Station, other: Station) -> Bool {
  (one.load.loose == 0) == (other.load.loose == 0)
    and (one.load.cartons == 0) == (other.load.cartons == 0)
    and (one.taken == 0) == (other.taken == 0)
    and one.load.carton_size == other.load.carton_size
    and one.stage == other.stage
}

pub fn while_building(game: Game) -> Advice {
  limit = game.field.limit.with_commas()
  Advice {
    text: "How many eggs? Up to {limit}, with a lamp for each total. The leftovers will tell.",
  }
}

// Why a total is lit or dim, if it's on this board.
pub fn verdict(totals: Field, total: Int) -> Text? {
  claim (result is not none) == (1 <= total <= totals.limit)
  claim totals.lit.has(total)
    == (result == "{total.with_commas()} is lit, since no remainder rules it out.")

  // The reason that's given for a dim one is true.
  claim result is none or totals.lit.has(total) or any seen in totals.clues {
    total % seen.size != seen.left_over
      and result
        == "{total.with_commas()} is out. In {seen.size}s it would leave {total % seen.size}, but the heap left {seen.left_over}."
  }

  if total < 1 or total > totals.limit { return none }
  number = total.with_commas()
  objection =
    totals.objection(total) else return "{number} is lit, since no remainder rules it out."
  clue = totals.clues[objection]
  "{number} is out. In {clue.size}s it would leave {total % clue.size}, but the heap left {clue.left_over}."
}

table explain(refusal: Refusal) -> Str {
  :still_boxed     => "A packer takes only loose eggs. These cartons need an unpacker first."
  :already_counted => "That packer may have had these eggs already. Mend the line, and pour again."
  :other_cartons   => "Cartons of two sizes can't share a square. Unpack some of them first."
}

fn jam(game: Game) -> Advice? {
  spot = try all_spots.first_where(at => game.refusal_at(at) is not none)
  refusal = try game.refusal_at(spot)
  if refusal != :other_cartons and missed_unpacker(game, spot) {
    why = "These cartons went by before the unpacker was there."
    return pour_again(why, spot, flaw_behind_jam(game.floor, game.field.clues, spot))
  }

  Advice { text: explain(refusal), spot }
}

// Whether a spot has cartons that the belts, as they now stand, would have unpacked on the way. The
// packer that made them may be off the main line, as when a chute feeds it.
fn missed_unpacker(game: Game, spot: Spot) -> Bool {
  load = game.stock.stations[spot].load
  load.cartons > 0 and unpacks_before(game.floor, spot, makers_of(game, load.carton_size))
}

fn makers_of(game: Game, size: CartonSize) -> List<Spot> {
  game.floor.bays().filter(bay => has_made(game, bay, size))
}

fn has_made(game: Game, bay: Spot, size: CartonSize) -> Bool {
  game.stock.stations[bay].taken > 0 and game.floor.packer_at(bay)?.size == size
}

fn unpacks_before(floor: Floor, spot: Spot, makers: [Spot]) -> Bool {
  sources = makers + [hopper]
  fed = floor.fed_spots()
  sources.any(source => floor.last_machine(source, spot) is some(:unpacker))
    and not sources.any(
      source => fed.has(source) and floor.last_machine(source, spot) is some(:packer(_))
    )
}

// What's said of stranded leftovers is true, wherever the other eggs are.
pub proof fn leftovers_are_as_told(game: Game) {
  claim if stranded_leftovers(game) is some(advice) {
    any waiting in game.stock.stations {
      any done in game.stock.stations { tells_of_leftovers(advice.text, game.stock, waiting, done) }
    }
  }
}

// One packer has yet to get the whole heap, and the other has had it and left that many over.
spec fn tells_of_leftovers(text: Str, stock: Stock, waiting: Station, done: Station) -> Bool {
  :packer(next_size) = waiting.machine else return false
  :packer(size) = done.machine else return false
  eggs = (stock.total % size).with_noun("egg", "eggs")
  waiting.taken != stock.total
    and done.taken == stock.total
    and stock.total % size > 0
    and text.starts_with(
      "Packer {next_size} needs the whole heap, and packer {size} left {eggs} over."
    )
}

fn stranded_leftovers(game: Game) -> Advice? {
  packers = game.floor.packers_from(hopper)
  for index in 1..packers.size {
    if stranded_between(game, packers[index - 1], packers[index]) is some(advice) { return advice }
  }

  none
}

fn stranded_between(game: Game, earlier: Packer, later: Packer) -> Advice? {
  clue = try game.stock.clue_at(earlier.spot)
  if clue.left_over == 0 or game.stock.clue_at(later.spot) is not none { return none }

  eggs = clue.left_over.with_noun("egg", "eggs")
  need = "Packer {later.size} needs the whole heap, and packer {clue.size} left {eggs} over."
  start = game.floor.down_chute(earlier.spot) else return Advice {
    text: "{need} Drag a second belt out of packer {clue.size}, to bring its leftovers.",
    spot: earlier.spot,
  }

  chute = game.floor.route(start)
  if chute.has(later.spot) { return none }
  Advice { text: "{need} The leftovers' belt has to lead to it too.", spot: chute.last() }
}

// The first packer in the line that has yet to get the whole heap.
fn awaited_packer(game: Game) -> Packer? {
  game.floor.packers_from(hopper).first_where(packer => game.stock.clue_at(packer.spot) is none)
}

fn pouring(game: Game) -> Advice? {
  busy = try awaited_packer(game)
  if not all_spots.any(spot => has_eggs_for(game, spot, busy.spot)) { return none }
  if game.moves.is_empty() and game.stock.stations[hopper].load.loose > 0 {
    return Advice { text: "The heap is ready to pour." }
  }

  Advice { text: "Packing in {busy.size}s. The remainder counts once the whole heap has arrived." }
}

// Whether a spot has eggs that may leave it, by a belt that leads to the packer.
fn has_eggs_for(game: Game, spot: Spot, packer: Spot) -> Bool {
  (floor, ready) = (game.floor, game.stock.ready_at(spot))
  loose_way = if floor.packer_at(spot) is none { floor.next(spot) } else { floor.down_chute(spot) }
  (ready.cartons > 0 and leads_to(floor, floor.next(spot), packer))
    or (ready.loose > 0 and leads_to(floor, loose_way, packer))
}

fn leads_to(floor: Floor, way: Spot?, end: Spot) -> Bool {
  way is some(start) and floor.route(start).has(end)
}

fn shared_factor(totals: Field) -> Advice? {
  claim (result is none) == share_no_factor(totals.sizes())

  Advice { text: "{try sharing(totals)}, so {repeats(totals)}. Swap one of them." }
}

fn sharing(totals: Field) -> Text? {
  (earlier, later) = try totals.sharing_pair()
  "{earlier} and {later} share the factor {earlier.gcd(later)}"
}

fn idle_bay(game: Game) -> Advice? {
  (bays, line) = (game.floor.bays(), game.floor.route(hopper))
  nearest_first = line.filter(spot => bays.has(spot)) + bays.sorted_by(grid.column_of)
  spot = try nearest_first.first_where(bay => game.stock.clue_at(bay) is none)
  packer = game.floor.packer_at(spot) else return Advice {
    text: "Pick a carton size, and tap the empty bay to put a packer there.",
    spot,
  }

  if not line.has(spot) {
    return Advice { text: "Run the belt on through packer {packer.size}.", spot }
  }

  why = "Some eggs never reached packer {packer.size}, so its tray proves nothing."
  pour_again(why, spot, flaw_before_clue(game.floor, game.field.clues, packer))
}

fn too_small(totals: Field) -> Advice {
  proved require share_no_factor(totals.sizes())

  Advice { text: "No factor is shared, but {repeats(totals)}. Try a larger carton." }
}

fn repeats(totals: Field) -> Text {
  claim any eggs: Int {
    comes_round_every(eggs, totals.clues)
      and result == "the same leftovers come round every {eggs.with_commas()} eggs"
  }

  "the same leftovers come round every {totals.spacing().with_commas()} eggs"
}
