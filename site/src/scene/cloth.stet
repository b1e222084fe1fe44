// The sacking that's nailed over the board while a person works out the count.
import math { pi }
import shading { Quad, Rgba, Vec2, abs, exp, fract, noise, sin, smoothstep, srgb, vec2 }
import ./colors { steel }
import ./layout { Area }
import ./shapes { inside }

const sacking = srgb(0xb0956a)
const dye = srgb(0x8f3a2c)

const rolling_seconds: F32 = 0.6

// `rolled` goes from 0 to 1 as its hem is rolled up to the nails.
pub data Cloth { area: Area, rolled: F32 }

// `lifted_for` is the seconds since the board was last covered.
pub fn over(board: Area, lifted_for: F32) -> Cloth? {
  if lifted_for >= rolling_seconds { return none }
  Cloth {
    area: Area { top_left: board.top_left - vec2(0.16, 0.14), size: board.size + vec2(0.32, 0.2) },
    rolled: smoothstep(0, rolling_seconds, lifted_for),
  }
}

pub fn Cloth.quad(self) -> Quad {
  half = @area.size / 2 + 0.3
  Quad { center: @area.center(), across: vec2(half.x, 0), down: vec2(0, half.y) }
}

pub fn Cloth.color_at(self, point: Vec2, time: F32, pixel_size: F32) -> Rgba {
  (place, size) = (point - @area.top_left, @area.size)

  // It sags between its nails, and its folds spread from them and stir in the draft.
  span = size.x / (size.x / 2.6).ceil()
  from_nail = (abs(fract(place.x / span + 0.5) - 0.5)) * span
  sag = sin(from_nail / span * pi)
  drop = place.y / size.y
  ripple = place.x * 4.2 + noise(vec2(place.x * 0.8, place.y * 0.25)) * 5 + sin(time * 0.8) * drop
  top = sag * 0.1
  hem = size.y * (1 - @rolled) + sin(ripple) * 0.04
  outside = max(max(top - place.y, place.y - hem), abs(place.x - size.x / 2) - size.x / 2)

  swag = sin((place.y - sag * 0.55) * 11) * exp(-place.y * 1.5) * sag
  folds = 0.78 + sin(ripple) * (0.04 + drop * 0.16) + swag * 0.16
  weave = 0.8 + noise(place * vec2(3, 46)) * 0.2 + noise(place * vec2(46, 3)) * 0.2

  // A grain sack has one broad stripe between two narrow ones.
  from_stripe = abs(hem - place.y - 0.36)
  stripes = inside(min(from_stripe - 0.06, abs(from_stripe - 0.14) - 0.018), pixel_size)
  fabric = sacking.mix(dye, stripes * 0.85) * (folds * weave)

  nail = vec2(abs(from_nail - 0.1), place.y - 0.12).length()
  color = fabric.mix(steel * (0.5 - nail * 7), inside(nail - 0.045, pixel_size))
  shadow = smoothstep(0.16, 0, outside) * 0.5
  solid = inside(outside, pixel_size)
  (color * solid).with_alpha(max(solid, shadow) * smoothstep(1, 0.9, @rolled))
}
