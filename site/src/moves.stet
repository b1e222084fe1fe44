// The moves that a tick makes, and the words for the game's claims about them.
import ./floor { Floor }
import ./grid { Heading, Spot, neighbor, spot_count }
import ./station { Load }
import ./stock { Stock }

// A load that came onto `from` by one heading, and is leaving for `to` by another.
pub data Move { from: Spot, to: Spot, came_by: Heading, heading: Heading, load: Load }

// A load goes one square, along a belt of the plan. Out of a packer, cartons take the first belt
// and leftovers the chute.
pub spec fn rides_belt(move: Move, floor: Floor) -> Bool {
  tile = floor.tiles[move.from]
  loose_exit = if tile.machine is :packer(_) { tile.chute } else { tile.exit }
  neighbor(move.from, move.heading) == move.to
    and (move.load.cartons == 0 or tile.exit == move.heading)
    and (move.load.loose == 0 or loose_exit == move.heading)
}

spec fn eggs_onto(spot: Int, moves: [Move]) -> Int {
  moves.sum(move => if move.to == spot { move.load.eggs() } else { 0 })
}

pub spec fn eggs_off(spot: Int, moves: [Move]) -> Int {
  moves.sum(move => if move.from == spot { move.load.eggs() } else { 0 })
}

// Each square has gained and lost just the eggs of these moves, and a packer has counted just those
// that came onto it.
pub spec fn accounts_for(moves: [Move], before: Stock, after: Stock) -> Bool {
  every spot in 0..spot_count {
    (was, now) = (before.stations[spot], after.stations[spot])
    now.load.eggs() == was.load.eggs() + eggs_onto(spot, moves) - eggs_off(spot, moves)
      and if now.machine is :packer(_) { now.taken == was.taken + eggs_onto(spot, moves) }
  }
}

// Any cartons that a move is to take are there, and are of the size that it says.
pub spec fn has_cartons_for(move: Move, stock: Stock) -> Bool {
  there = stock.stations[move.from].load
  move.load.cartons == 0 or (there.cartons > 0 and there.carton_size == move.load.carton_size)
}

// Only the first move from a square takes cartons.
pub spec fn takes_cartons_once(moves: [Move]) -> Bool {
  every later in 0..moves.size {
    every earlier in 0..later {
      moves[earlier].from != moves[later].from or moves[later].load.cartons == 0
    }
  }
}

// A square has nothing to send, or no belt to send it by, or the next square refuses it.
pub spec fn is_held_up(spot: Spot, floor: Floor, stock: Stock) -> Bool {
  station = stock.stations[spot]
  if station.machine is not :packer(_) {
    return is_stuck(station.load, station.stage, floor.next(spot), stock)
  }

  leftovers = Load { loose: if station.taken == stock.total { station.load.loose } else { 0 } }
  is_stuck(Load { ..station.load, loose: 0 }, station.stage, floor.next(spot), stock)
    and is_stuck(leftovers, station.stage, floor.down_chute(spot), stock)
}

spec fn is_stuck(load: Load, stage: Int, way: Spot?, stock: Stock) -> Bool {
  to = way else return true
  load.eggs() == 0 or stock.stations[to].refusal(load, stage) is not none
}

pub spec fn can_make(move: Move, stock: Stock) -> Bool {
  stock.can_move(move.from, move.to, move.load.loose, move.load.cartons)
}
