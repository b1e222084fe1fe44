// The eggs and cartons that are on the move.
import math { pi }
import shading { Vec2, fract, random, sin, sqrt, vec2 }
import ../game { Game }
import ../grid { hopper }
import ../moves { Move }
import ./belts { Track }
import ./cartons { add_full_carton }
import ./eggs { Pile, egg, egg_radius }
import ./layout { center_of }
import ./sketch { Sketch }

// A square of belt has room to show this many eggs, though it may be carrying thousands.
const most_shown = 84

pub fn add_cargo(edit sketch: Sketch, game: Game, phase: F32) {
  for move in game.moves {
    trip = Trip(game, move)
    add_loose(edit sketch, trip, move.load.loose, egg_radius(game.field.limit), phase)
    for index in 0..min(move.load.cartons, 2) {
      at = trip.point(0.75 - F32(index) / 2 + phase, 0)
      add_full_carton(edit sketch, at - vec2(0, 0.02), move.load.carton_size)
    }
  }
}

// A load begins a tick spread along one square, and ends it spread along the next.
data Trip { leaving: Track, entering: Track, is_stopping: Bool }

fn Trip.new(game: Game, move: Move) -> Trip {
  Trip {
    leaving: Track(move.from, move.came_by, move.heading),
    entering: Track(move.to, move.heading, game.floor.tiles[move.to].exit else move.heading),
    is_stopping: game.is_blocked(move.to),
  }
}

fn Trip.point(self, along: F32, aside: F32) -> Vec2 {
  if along < 1 { return @leaving.point(along, aside) }
  @entering.point(if @is_stopping { min(along - 1, 0.5) } else { along - 1 }, aside)
}

// A small load is drawn egg for egg, and larger, so that leftovers can be followed.
fn add_loose(edit sketch: Sketch, trip: Trip, count: Int, least_radius: F32, phase: F32) {
  shown = min(count, most_shown)
  radius = max(least_radius * 1.15, min(0.42 / sqrt(F32(shown) + 1), 0.125))
  lane_width = min(0.16 + F32(shown) * 0.006, 0.66 - radius * 2)
  for index in 0..shown {
    along = (F32(index) + 0.5) / F32(shown) + phase
    aside = (fract(F32(index) * 0.618 + 0.45 + random(index) * 0.1) - 0.5) * lane_width
    sketch.add(egg(trip.point(along, aside), radius, index))
  }
}

// Eggs leap from the side of the heap into the hopper.
pub fn add_pouring(edit sketch: Sketch, game: Game, heap: Pile, time: F32) {
  poured = game.moves.first_where(move => move.from == hopper) else return
  shown = min(poured.load.loose * 2, 150)
  for index in 0..shown {
    flight = fract(time * 1.1 + F32(index) / F32(shown))
    (down_slope, scatter) = (random(index), random(index + 500) - 0.5)
    start = heap.base + vec2(down_slope * 0.6, down_slope * 0.7 - 0.95) * heap.radius
    end = center_of(hopper) + vec2(scatter, down_slope - 0.5) * 0.35
    at = start.mix(end, flight) - vec2(0, sin(flight * pi) * (0.85 + scatter * 0.3))
    sketch.add(egg(at, heap.egg_radius * min(1.15, 0.3 + (1 - flight) * 12), index))
  }
}
