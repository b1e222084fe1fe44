// The club's decorations, and the fuss that's made of a remainder and of an answer.
import math { pi }
import shading { Vec2, abs, direction, random, saturate, sin, vec2 }
import ../field { CartonSize }
import ../game { Game }
import ./colors { carton_color, chalk, gold, ink }
import ./layout { Layout, center_of }
import ./shapes { Shape }
import ./sketch { Sketch }

const primes: List<CartonSize> = [2, 3, 5, 7, 11, 13, 17, 19, 23, 29]

// The primes hang under the board, as a hint.
pub fn add_bunting(edit sketch: Sketch, places: Layout, time: F32) {
  for index, prime in primes {
    nail =
      places.board.top_left + places.board.size * vec2((F32(index) + 0.5) / F32(primes.size), 1)
    tag = nail + direction(pi / 2 + sin(time * 1.3 + F32(index) * 2) * 0.1) * 0.33
    sketch.line(nail + vec2(0, 0.07), tag, 0.008, chalk * 0.5)
    sketch.block(tag, vec2(0.15, 0.15), 0.15, carton_color(prime) * 0.42)
    sketch.number(prime, tag, 0.125, ink)
  }
}

// A packer wears its remainder once that's evidence. `age` is the seconds since the latest clue.
pub fn add_rosettes(edit sketch: Sketch, game: Game, places: Layout, age: F32) {
  for bay in game.floor.bays() {
    clue = game.stock.clue_at(bay) else continue
    at = center_of(bay) + vec2(0.47, -0.56)
    is_latest = game.field.clues.last() == clue
    radius = 0.22 + (if is_latest { sin(saturate(age * 1.2) * pi) * 0.2 } else { 0 })
    if is_latest { add_sparks(edit sketch, at, places, clue.size, age) }
    sketch.disc(at, radius + 0.03, ink)
    sketch.block(at, vec2(radius, radius), radius, gold)
    sketch.number(clue.left_over, at, radius * 0.85, ink)
  }
}

// The news flies to the board's left edge, where its wave begins.
fn add_sparks(edit sketch: Sketch, from: Vec2, places: Layout, size: CartonSize, age: F32) {
  for spark in 0..70 {
    flight = (age - random(spark) * 0.25) / 0.55
    if flight <= 0 or flight >= 1 { continue }
    to = places.board.top_left + vec2(0.1, places.board.size.y * random(spark + 70))
    at = from.mix(to, flight) - vec2(0, sin(flight * pi) * random(spark + 140) * 1.2)
    sketch.glow(at, 0.07, carton_color(size), 0.8)
    sketch.disc(at, 0.025, chalk)
  }
}

pub fn add_confetti(edit sketch: Sketch, places: Layout, age: F32) {
  camera = places.camera
  for scrap in 0..220 {
    fallen = (age - 1.5 - random(scrap) * 1.6) * (0.22 + random(scrap + 300) * 0.16)
    if fallen <= 0 or fallen >= 1 { continue }
    spin = age * (3 + random(scrap + 600) * 4) + F32(scrap)
    sketch.add(Shape {
      at: camera.top_left
        + camera.size * vec2(random(scrap + 900), fallen)
        + vec2(sin(spin / 2) * 0.2, 0),
      half: vec2(0.065, 0.01 + abs(sin(spin)) * 0.03),
      facing: direction(spin / 3),
      color: carton_color(2 + scrap % 12),
    })
  }
}
