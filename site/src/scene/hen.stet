// How to draw one hen.
import shading { Rgb, Vec2, direction, sin, srgb, vec2 }
import ./colors { gold, ink }
import ./shapes { Shape }
import ./sketch { Sketch }

const comb = srgb(0xe23b2e)
const felt = srgb(0x3d55b0)
const horn = srgb(0xf2a030)

// `facing` is 1 to the right and -1 to the left. `stride` is an angle in her walk, and `peck` and
// `flap` go from 0 to 1.
pub data Hen {
  feet: Vec2,
  plumage: Rgb,
  facing: F32 = 1,
  altitude: F32 = 0,
  stride: F32 = 0,
  peck: F32 = 0,
  flap: F32 = 0,
  wears_cap: Bool = false,
}

fn Hen.point(self, part: Vec2) -> Vec2 { @feet + vec2(part.x * @facing, part.y - @altitude) }

// Her body, wings and feathers are all egg-shaped.
fn Hen.oval(self, part: Vec2, half: Vec2, angle: F32, color: Rgb) -> Shape {
  Shape { form: :egg, at: @point(part), half, facing: direction(angle) * vec2(@facing, 1), color }
}

pub fn Hen.add_to(self, edit sketch: Sketch) {
  sketch.shadow(@feet - vec2(0.03, 0.06), vec2(0.22, 0.04), 0.04)
  for side in 0..2 {
    toe = vec2(sin(@stride + F32(side) * 3.14) * 0.08 + F32(side) * 0.08 - 0.04, 0)
    sketch.line(@point(vec2(toe.x / 2, -0.16)), @point(toe), 0.014, horn)
    sketch.line(@point(toe), @point(toe + vec2(0.06, 0)), 0.014, horn)
  }

  for feather in 0..3 {
    angle = 3.55 + F32(feather) * 0.33 + @peck * 0.3
    sketch.add(
      @oval(vec2(-0.14, -0.33) + direction(angle) * 0.16, vec2(0.16, 0.065), angle, @plumage * 0.7)
    )
  }

  sketch.add(@oval(vec2(0, -0.3), vec2(0.27, 0.2), 3.3 + @peck * 0.3, @plumage))
  @add_head(edit sketch, vec2(0.18, -0.57).mix(vec2(0.34, -0.14), @peck))
  wing = 3.1 + @flap * 1.3
  sketch.add(
    @oval(
      vec2(0.08, -0.31) + direction(wing) * (0.12 + @flap * 0.08),
      vec2(0.17, 0.1),
      wing,
      @plumage * 0.8,
    )
  )
}

fn Hen.add_head(self, edit sketch: Sketch, head: Vec2) {
  sketch.line(@point(vec2(0.13, -0.38)), @point(head), 0.075, @plumage * 0.85)
  for lobe in 0..3 {
    sketch.disc(@point(head + direction(4.2 + F32(lobe) * 0.5) * 0.11), 0.038, comb)
  }

  sketch.disc(@point(head + vec2(0.08, 0.085)), 0.032, comb)
  sketch.add(
    @oval(head + direction(0.15 + @peck * 0.7) * 0.12, vec2(0.06, 0.028), 0.15 + @peck * 0.7, horn)
  )
  sketch.disc(@point(head), 0.098, @plumage)
  sketch.disc(@point(head + vec2(0.035, -0.015)), 0.03, shading.white)
  sketch.disc(@point(head + vec2(0.04, -0.015)), 0.019, ink)
  if @wears_cap {
    sketch.box(@point(head - vec2(0, 0.11)), vec2(0.095, 0.045), 0.02, felt)
    sketch.line(@point(head + vec2(-0.17, -0.14)), @point(head + vec2(0.16, -0.18)), 0.02, felt)
    sketch.line(@point(head + vec2(-0.15, -0.14)), @point(head + vec2(-0.16, -0.01)), 0.012, gold)
  }
}
