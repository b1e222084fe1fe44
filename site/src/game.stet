// One heap on one floor. The belts move a square at each tick, and complete passes dim the field.
import ./factors { leftovers_tell_apart, product_of, share_no_factor }
import ./field { CartonSize, Clue, Field, Total }
import ./floor { Floor }
import ./grid { Heading, Spot, all_spots, hopper, neighbor, spot_count }
import ./moves {
  Move, accounts_for, can_make, eggs_off, has_cartons_for, is_held_up, rides_belt,
  takes_cartons_once,
}
import ./station { Load, Refusal, Station, keeps_cartons }
import ./stock { Stock }

// A large heap takes this many ticks to pour, whatever its size. A small one may take fewer.
const pouring_ticks = 48

// `moves` are those of the latest tick, and `came_by` is how eggs last came onto each spot.
pub type Game {
  pub readonly floor: Floor,
  pub readonly stock: Stock,
  pub readonly field: Field,
  pub readonly moves: List<Move> = [],
  came_by: List<Heading?>,
}
  // The true total is never dimmed.
  claim @field.lit.has(@stock.total)
  // Every clue comes from a packer that's still standing, and that the whole heap has reached.
  claim every clue in @field.clues { is_evidence(clue, @stock) }
  // Each complete pass has put its clue on the board, and just once.
  claim @field.clues.size == passes(@stock)
  claim every size: CartonSize { clues_in(size, @field.clues) == passes_in(size, @stock) }
  // The machines that handle the eggs are the ones on the floor's plan.
  claim every spot in 0..spot_count { @stock.stations[spot].machine == @floor.tiles[spot].machine }

spec fn is_evidence(clue: Clue, stock: Stock) -> Bool {
  any station in stock.stations {
    station.machine == :packer(clue.size)
      and station.taken == stock.total
      and station.tray_mark == clue.left_over
  }
}

spec fn clues_in(size: CartonSize, clues: [Clue]) -> Int { clues.count(clue => clue.size == size) }

// How many packers the whole heap has reached.
spec fn passes(stock: Stock) -> Int {
  stock.stations.count(station => station.taken == stock.total)
}

spec fn passes_in(size: CartonSize, stock: Stock) -> Int {
  stock.stations.count(station => station.machine == :packer(size) and station.taken == stock.total)
}

// Floor space is limited. However the packers are swapped, there are no more clues than bays.
pub proof fn one_clue_for_each_bay(game: Game) {
  claim game.field.clues.size <= game.floor.tiles.count(tile => tile.ground == :bay)
}

// Every egg is on the heap, and the board has no clues.
spec fn is_swept(game: Game) -> Bool {
  game.stock.stations[hopper].load.loose == game.stock.total and game.field.clues.is_empty()
}

pub fn Game.new(take floor: Floor, limit: Total, total: Total) -> Game {
  require total <= limit
  claim result.stock.total == total and result.field.limit == limit
  claim result.floor == floor and is_swept(result)

  stock = Stock(total, floor.tiles.map(tile => tile.machine))
  Game { floor, stock, field: Field(limit), came_by: List.filled(spot_count, none) }
}

// The heap's exact count, once the leftovers have given it away.
pub fn Game.answer(self) -> Int? {
  claim result == if @field.lit.size == 1 { some(Int(@stock.total)) } else { none }

  // Sizes that share no factor single out any total up to their product.
  spec is_enough = share_no_factor(@field.sizes()) and @field.limit <= product_of(@field.sizes())
  claim if is_enough { result == @stock.total }

  prove if is_enough { @field.lit.size <= 1 } by {
    if @field.lit.size > 1 {
      leftovers_tell_apart(@field.sizes(), @field.lit[0], @field.lit[1])
    }
  }

  @field.answer()
}

// Why the next square won't take what's waiting on this one.
pub fn Game.refusal_at(self, spot: Spot) -> Refusal? {
  station = @stock.stations[spot]
  if station.load.eggs() == 0 { return none }
  @stock.stations[try @floor.next(spot)].refusal(station.load, station.stage)
}

pub fn Game.is_blocked(self, spot: Spot) -> Bool {
  @floor.next(spot) is none or @refusal_at(spot) is not none
}

// Sweeps every egg back onto the heap, and wipes the evidence.
pub fn Game.sweep(edit self) {
  claim @stock.total == old @stock.total and @field.limit == old @field.limit
  claim @floor == old @floor and is_swept(self)

  self = Game(@floor, @field.limit, @stock.total)
}

// Most changes to the floor leave the eggs running. They're swept up if the square under some of
// them is taken away, or if a packer comes, goes or changes where they've already been.
pub fn Game.rebuild(edit self, take floor: Floor) {
  claim @stock.total == old @stock.total and @field.limit == old @field.limit
  claim @floor == floor
  claim is_swept(self) or (@field == old @field and moves_no_egg(old @stock, @stock))

  // No clue is lost to a change that leaves the packers alone, and a belt under every egg.
  spec is_harmless = every spot: Spot { spares(old @stock.stations[spot], old floor, spot) }
  claim if is_harmless { @field == old @field and moves_no_egg(old @stock, @stock) }

  for spot in 0..spot_count {
    invariant @stock.total == old @stock.total and moves_no_egg(old @stock, @stock)

    // The stock takes on the new plan a square at a time.
    invariant every done in 0..spot { @stock.stations[done].machine == floor.tiles[done].machine }

    // No complete pass comes or goes, so the board's clues stay right.
    invariant has_same_passes(old @stock, @stock)

    if not refit(edit @stock, floor, spot, @came_by[spot] is not none) {
      self = Game(floor, @field.limit, @stock.total)
      return
    }
  }

  @floor = floor
}

pub spec fn spares(station: Station, floor: Floor, spot: Spot) -> Bool {
  (was, now) = (station.machine, floor.tiles[spot].machine)
  (was == now or (was is not :packer(_) and now is not :packer(_)))
    and (station.load.eggs() == 0 or floor.is_built(spot))
}

pub spec fn moves_no_egg(before: Stock, after: Stock) -> Bool {
  every spot in 0..spot_count {
    after.stations[spot].load.eggs() == before.stations[spot].load.eggs()
  }
}

spec fn has_same_passes(before: Stock, after: Stock) -> Bool {
  passes(after) == passes(before)
    and every size: CartonSize { passes_in(size, after) == passes_in(size, before) }
}

fn refit(edit stock: Stock, floor: Floor, spot: Spot, has_had_eggs: Bool) -> Bool {
  claim stock.total == old stock.total and has_same_passes(old stock, stock)

  (station, machine) = (stock.stations[spot], floor.tiles[spot].machine)
  if station.load.eggs() > 0 and not floor.is_built(spot) { return false }
  if machine is :packer(_) and machine != station.machine and has_had_eggs { return false }
  stock.fit(spot, machine)
}

pub fn Game.tick(edit self) {
  claim @stock.total == old @stock.total and @floor == old @floor

  // Eggs move only along belts.
  claim accounts_for(@moves, old @stock, @stock)
  claim every move in @moves { rides_belt(move, @floor) }

  // No square passes on more than it had when the tick began.
  claim every spot in 0..spot_count {
    eggs_off(spot, @moves) <= old @stock.stations[spot].load.eggs()
  }

  // The belts don't stop while any egg could go on.
  claim if @moves.is_empty() {
    every spot: Spot { is_held_up(spot, @floor, @stock) }
  }

  // All of the moves are planned before any is made, so that no load moves twice.
  planned = @plan_moves()
  @moves.clear()
  for at, move in planned {
    invariant @stock.total == old @stock.total and @floor == old @floor
    invariant accounts_for(@moves, old @stock, @stock)
    invariant every made in @moves { rides_belt(made, @floor) }
    invariant every spot in 0..spot_count {
      eggs_off(spot, @moves) <= eggs_off(spot, planned[..at])
    }

    invariant if @moves.is_empty() {
      identical(@stock, old @stock) and every tried in planned[..at] { not can_make(tried, @stock) }
    }

    invariant every later in at..planned.size { has_cartons_for(planned[later], @stock) }

    @make(move)
  }
}

fn Game.plan_moves(self) -> List<Move> {
  claim every move in result { rides_belt(move, @floor) and has_cartons_for(move, @stock) }
  claim takes_cartons_once(result)
  claim every spot in 0..spot_count { eggs_off(spot, result) <= @stock.stations[spot].load.eggs() }
  claim if every move in result { not can_make(move, @stock) } {
    every spot: Spot { is_held_up(spot, @floor, @stock) }
  }

  var planned = List<Move>()
  for spot in 0..spot_count {
    invariant every move in planned {
      move.from < spot and rides_belt(move, @floor) and has_cartons_for(move, @stock)
    }

    invariant if every move in planned { not can_make(move, @stock) } {
      every done: Spot { done >= spot or is_held_up(done, @floor, @stock) }
    }

    // Each square is planned for once, so none of its eggs is promised twice.
    invariant every other in 0..spot_count {
      eggs_off(other, planned) <= if other < spot { @stock.stations[other].load.eggs() } else { 0 }
    }

    planned += @moves_from(spot)
  }

  planned
}

fn Game.make(edit self, move: Move) {
  proved require has_cartons_for(move, @stock)
  claim @stock.total == old @stock.total and @floor == old @floor
  claim if can_make(move, old @stock) {
    @moves == old @moves + [move] and accounts_for([move], old @stock, @stock)
  } else {
    identical(self, old self)
  }

  claim every spot in 0..spot_count {
    spot == move.from or keeps_cartons(old @stock.stations[spot].load, @stock.stations[spot].load)
  }

  if not @stock.move(move.from, move.to, move.load.loose, move.load.cartons) { return }
  @moves.push(move)
  @came_by[move.to] = move.heading
  if @stock.clue_at(move.to) is some(clue) { @field.learn(clue) }
}

fn Game.moves_from(self, spot: Spot) -> List<Move> {
  claim every move in result {
    move.from == spot and rides_belt(move, @floor) and has_cartons_for(move, @stock)
  }

  claim takes_cartons_once(result)
  claim eggs_off(spot, result) <= @stock.stations[spot].load.eggs()
  claim is_held_up(spot, @floor, @stock) or any move in result { can_make(move, @stock) }

  (tile, ready) = (@floor.tiles[spot], @stock.ready_at(spot))
  scoop = @stock.total.ceil_div(pouring_ticks)
  load = Load {
    ..ready,
    loose: min(ready.loose, scoop),
    cartons: min(ready.cartons, scoop.ceil_div(ready.carton_size)),
  }

  departures: List<(Heading?, Load)> = if tile.machine is :packer(_) {
    [(tile.exit, Load { ..load, loose: 0 }), (tile.chute, Load { ..load, cartons: 0 })]
  } else {
    [(tile.exit, load)]
  }

  departures.filter_map(((heading, part)) => @plan(spot, try heading, part))
}

fn Game.plan(self, from: Spot, heading: Heading, load: Load) -> Move? {
  if load.eggs() == 0 { return none }
  Move {
    from,
    to: try neighbor(from, heading),
    came_by: @came_by[from] else heading,
    heading,
    load,
  }
}
