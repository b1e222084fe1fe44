// The eggs that are standing still, which are the heap and whatever has run out of belt.
import math { tau }
import shading { Vec2, direction, random, sign, sqrt, srgb, vec2 }
import ../game { Game }
import ../grid { Spot, all_spots, hopper }
import ../station { Load }
import ./cartons { add_stack }
import ./eggs { Pile, egg_radius }
import ./layout { center_of, floor_size }
import ./sketch { Sketch }

const straw = srgb(0xdcb257)

pub fn heap(game: Game, base: Vec2, phase: F32) -> Pile {
  leaving = game.moves.sum(move => if move.from == hopper { move.load.eggs() } else { 0 })
  count = F32(game.stock.stations[hopper].load.loose) + F32(leaving) * (1 - phase)
  Pile(base, count, egg_radius(game.field.limit))
}

// The nest is sized for the largest heap that the puzzle could have.
pub fn add_nest(edit sketch: Sketch, base: Vec2, limit: Int) {
  radius = Pile(base, F32(limit), egg_radius(limit)).radius * 0.72 + 0.62
  sketch.shadow(base, vec2(radius, radius * 0.5) * 0.9, radius * 0.45)
  for stalk in 0..420 {
    (angle, out) = (random(stalk) * tau, sqrt(F32(stalk) / 420))
    squash = vec2(1, 0.56)
    middle = base + direction(angle) * squash * (out * radius)
    half = direction(angle + 1.2 + random(stalk + 500) * 0.75) * squash * (0.1 + radius * 0.14)
    light = (0.15 + out * out * 0.7) * (0.5 + random(stalk + 1000) * 0.6)
    sketch.line(middle - half, middle + half, 0.018, straw * light)
  }
}

// These are kept small enough not to hide the squares around them.
pub fn loose_piles(game: Game) -> List<Pile> {
  all_spots.filter_map(spot => {
    count = resting(game, spot).loose
    if spot == hopper or count == 0 { return none }
    pile = Pile(center_of(spot) + vec2(0, 0.12), F32(count), egg_radius(game.field.limit) * 1.15)
    Pile { ..pile, radius: min(pile.radius, 0.36 + pile.radius * 0.18) }
  })
}

// A packer's own stack stands off the corner that faces the middle of the floor, clear of its
// window.
pub fn add_stacks(edit sketch: Sketch, game: Game) {
  for spot in all_spots {
    load = resting(game, spot)
    is_packer = game.floor.tiles[spot].machine is :packer(_)
    inward = (floor_size / 2 + 0.1 - center_of(spot)).map(sign)
    at = center_of(spot) + (if is_packer { inward * 0.92 } else { Vec2.zero() })
    add_stack(edit sketch, at, load.cartons, load.carton_size)
  }
}

// What's on a spot, apart from what's still rolling onto it or is out of sight in a machine.
fn resting(game: Game, spot: Spot) -> Load {
  station = game.stock.stations[spot]
  var load = station.load
  if load.eggs() == 0 or (station.machine != :belt and not game.is_blocked(spot)) { return Load {} }
  if station.machine is :packer(_) { return Load { ..load, loose: 0 } }
  for move in game.moves {
    if move.to != spot { continue }
    load.loose -= min(move.load.loose, load.loose)
    load.cartons -= min(move.load.cartons, load.cartons)
  }

  load
}
