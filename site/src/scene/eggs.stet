// Single eggs, and piles of them.
import gpu
import math { pi, tau }
import shading { Vec2, clamp, cos, direction, fract, random, sin, sqrt, srgb, vec2 }
import ./shapes { Shape }

const white_shell = srgb(0xfff6e4)
const brown_shell = srgb(0xe0a266)
const blue_shell = srgb(0xc4e6dc)

// The larger the heap, the smaller its eggs are drawn.
pub fn egg_radius(limit: Int) -> F32 { clamp(0.36 * F32(limit).pow(-0.17), 0.05, 0.125) }

pub fn egg(at: Vec2, radius: F32, seed: Int) -> Shape {
  breed = random(seed *% 3)
  Shape {
    form: :egg,
    at,
    half: vec2(radius, radius * 0.76),
    color: if breed < 0.04 { blue_shell } else { white_shell.mix(brown_shell, breed * breed) },
    facing: direction(random(seed *% 3 +% 1) * tau),
  }
}

pub data Pile { base: Vec2, radius: F32, egg_radius: F32, count: Int }

pub fn Pile.new(base: Vec2, count: F32, radius_of_egg: F32) -> Pile {
  Pile {
    base,
    radius: radius_of_egg * (0.86 * max(count, 1).pow(1.0 / 3.0) + min(count * 0.2, 2.2)),
    egg_radius: radius_of_egg,
    count: (count + 0.5).to_int_clamped(0, 1_000_000),
  }
}

// Only enough eggs are drawn to hide the rest. The GPU places them, from the innermost out.
pub fn Pile.shapes(self) -> gpu.Buffer<Shape> {
  shown = min(@count, ((@radius / @egg_radius).powi(2) * 3.2).to_int_clamped(8, 8000))
  last = F32(shown)
  gpu.Buffer.filled_by(Size(shown), index => {
    // Steps of two unrelated fractions cover the slope evenly, and a little chance hides the
    // pattern.
    rank = F32(index)
    out = fract(rank * 0.7548777).pow(0.62) * (0.97 + random(index) * 0.06)
    angle = (fract(rank * 0.5698403) * 1.1 - 0.08 + random(index +% 9000) * 0.06) * pi
    height = 1.28 - sqrt(out * out + 0.04) * 1.22
    offset = vec2(cos(angle) * out, sin(angle) * out * 0.46 - height)

    burial = (1 - rank / last) * min(last / 60, 1)
    light = (1 - burial * burial * 0.72) * (0.9 - offset.x * 0.4 - offset.y * 0.14)
    shell = egg(@base + offset * @radius, @egg_radius, index)
    Shape { ..shell, color: shell.color * light }
  })
}
