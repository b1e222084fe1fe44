// Where every egg is. Only this file can move one, so its claims hold whatever belts are drawn.
import ./field { Clue, Total }
import ./grid { Spot, hopper, spot_count }
import ./station { Load, Machine, Station, is_packed_properly, keeps_cartons }

pub type Stock { pub readonly total: Total, pub readonly stations: List<Station> }
  claim @stations.size == spot_count
  claim @stations.sum(station => station.load.eggs()) == @total
  claim every station in @stations { is_packed_properly(station, @total) }
  // No packer has counted more eggs than are now at its stage or beyond.
  claim every station in @stations { station.taken <= eggs_from_stage(@stations, station.stage) }

spec fn eggs_from_stage(stations: [Station], stage: Int) -> Int {
  stations.sum(station => if station.stage >= stage { station.load.eggs() } else { 0 })
}

// The whole heap, waiting at the hopper of a floor with these machines.
pub fn Stock.new(total: Total, machines: [Machine]) -> Stock {
  require machines.size == spot_count
  claim result.total == total and result.stations[hopper].load.loose == total
  claim every spot in 0..spot_count {
    result.stations[spot].machine == if spot == hopper { :belt } else { machines[spot] }
  }

  var stations = machines.map(machine => Station { machine })
  stations[hopper] = Station { load: Load { loose: total } }
  Stock { total, stations }
}

// A packer's remainder, once that's evidence.
pub fn Stock.clue_at(self, spot: Spot) -> Clue? {
  claim (result is not none)
    == (@stations[spot].machine is :packer(_) and @stations[spot].taken == @total)
  claim if result is some(clue) {
    @stations[spot].machine == :packer(clue.size) and clue.left_over == @total % clue.size
  }

  // There's no evidence while a single egg has yet to get as far as this packer.
  claim if result is not none {
    every other in @stations {
      other.stage >= @stations[spot].stage or other.load.eggs() == 0
    }
  }

  station = @stations[spot]
  :packer(size) = station.machine else return none
  if station.taken == @total { Clue { size, left_over: station.tray_mark } } else { none }
}

// What may leave a spot. A packer lets go of its leftovers only when its pass is complete.
pub fn Stock.ready_at(self, spot: Spot) -> Load {
  station = @stations[spot]
  is_packing = station.machine is :packer(_) and station.taken != @total
  if is_packing { Load { ..station.load, loose: 0 } } else { station.load }
}

pub spec fn Stock.can_move(self, from: Spot, to: Spot, loose: Size, cartons: Size) -> Bool {
  ready = @ready_at(from)
  from != to
    and loose + cartons > 0
    and loose <= ready.loose
    and cartons <= ready.cartons
    and @stations[to].refusal(Load { ..ready, loose, cartons }, @stations[from].stage) is none
}

// Moves some loose eggs and some cartons, or else returns false and moves nothing.
pub fn Stock.move(edit self, from: Spot, to: Spot, loose: Size, cartons: Size) -> Bool {
  claim @total == old @total
  claim result == (old self).can_move(from, to, loose, cartons)
  claim result or identical(self, old self)
  claim every spot in 0..spot_count { @stations[spot].machine == old @stations[spot].machine }
  spec source = old @stations[from]
  spec target = old @stations[to]
  spec moved = loose + cartons * source.load.carton_size
  claim if result {
    @stations[from].load.eggs() == source.load.eggs() - moved
      and @stations[to].load.eggs() == target.load.eggs() + moved
  }

  claim keeps_cartons(target.load, @stations[to].load)
  claim every other in 0..spot_count {
    other == from or other == to or @stations[other] == old @stations[other]
  }

  // No egg's stage ever falls, and a packer counts just the eggs that rise to its own. So none is
  // counted twice.
  claim @stations[from].stage == source.stage and @stations[from].taken == source.taken
  claim if result { @stations[to].stage >= source.stage }
  claim if target.load.eggs() > 0 { @stations[to].stage >= target.stage }
  claim if result and target.machine is :packer(_) {
    @stations[to].taken == target.taken + moved
      and @stations[to].stage > source.stage
      and (target.taken == 0 or @stations[to].stage == target.stage)
  }

  // A pass is completed only once, since its packer takes nothing after that.
  claim if result { target.taken < @total }

  ready = @ready_at(from)
  load = Load { ..ready, loose, cartons }
  stage = @stations[from].stage
  if from == to or load.eggs() == 0 or loose > ready.loose or cartons > ready.cartons {
    return false
  }

  if @stations[to].refusal(load, stage) is not none { return false }

  @stations[from].load.loose -= loose
  @stations[from].load.cartons -= cartons
  @stations[to].receive(load, stage)
  true
}

// Changes a spot's machine and leaves the eggs where they are. That's refused if a packer would
// come or go where there are eggs, or where some have been counted.
pub fn Stock.fit(edit self, spot: Spot, machine: Machine) -> Bool {
  claim @total == old @total
  claim if result { @stations[spot].machine == machine } else { identical(self, old self) }
  claim @stations[spot].load.eggs() == old @stations[spot].load.eggs()
  claim every other in 0..spot_count { other == spot or @stations[other] == old @stations[other] }

  station = @stations[spot]
  if station.machine == machine { return true }
  has_packer = station.machine is :packer(_) or machine is :packer(_)
  if has_packer and (station.load.eggs() > 0 or station.taken > 0) { return false }
  load = if machine == :unpacker { Load { loose: station.load.eggs() } } else { station.load }
  @stations[spot] = Station { machine, load, stage: station.stage }
  true
}

pub data Tally { loose: Int, boxed: Int, left_over: Int }

pub fn Stock.tally(self) -> Tally {
  claim result.loose + result.boxed + result.left_over == @total
  claim result.boxed == @stations.sum(station => station.load.cartons * station.load.carton_size)
  claim result.left_over == @stations.sum(station => if station.machine is :packer(_) {
    Int(station.load.loose)
  } else {
    0
  })

  var tally = Tally { loose: 0, boxed: 0, left_over: 0 }
  for at, station in @stations {
    invariant tally.loose + tally.boxed + tally.left_over
      == @stations[..at].sum(counted => counted.load.eggs())

    tally.boxed += station.load.boxed()
    if station.machine is :packer(_) {
      tally.left_over += station.load.loose
    } else {
      tally.loose += station.load.loose
    }
  }

  tally
}
