// One lamp for each possible total. A new clue crosses the board as a wave, and puts lamps out.
import gpu
import graphics { RenderPass }
import shading {
  Quad, Rgb, Vec2, exp, mix, noise, random, saturate, sin, smoothstep, sqrt, srgb, vec2,
}
import ../field { Clue, Field }
import ./colors { carton_color, gold }
import ./lattice { Lattice }

const amber = srgb(0xffa93a)

data Spark { at: Vec2 = Vec2.zero(), radius: F32 = 1, light: Rgb = shading.black }

// `passed` is how many clues the total agreed with before one dimmed it, and `tint` is that one's
// color.
data Lamp { total: F32, passed: F32, tint: Rgb, flicker: F32, glow: Spark = Spark {} }

// `age` is the seconds since the latest clue.
pub type Lamps {
  items: gpu.Buffer<Lamp>,
  clues: List<Clue>,
  lit_before: F32,
  lit: F32,
  pub readonly age: F32 = 0,
}

pub fn Lamps.new(totals: Field) -> Lamps {
  items = List.filled_by(totals.limit, index => {
    objection = totals.objection(index + 1)
    Lamp {
      total: F32(index + 1),
      passed: F32(objection else totals.clues.size),
      tint: if objection is some(clue) { carton_color(totals.clues[clue].size) } else { gold },
      flicker: random(index),
    }
  })

  lit = F32(totals.lit.size)
  Lamps { items: gpu.Buffer.of(items), clues: totals.clues, lit_before: lit, lit }
}

pub fn Lamps.follow(edit self, totals: Field, seconds: F32) {
  @age += seconds
  if totals.clues == @clues and totals.limit == @items.size { return }
  lit_before = max(@lit, F32(totals.lit.size))
  self = Lamps { ..Lamps(totals), lit_before }
}

// Goes from 0 to 1 as the latest clue's wave passes a place on the board.
pub fn wave(age: F32, across: F32) -> F32 { smoothstep(0, 0.5, age - 0.55 - across * 0.8) }

// The fewer lamps are lit, the larger they burn.
fn lit_radius(lattice: Lattice, lit: F32) -> F32 {
  room = sqrt(lattice.area.size.x * lattice.area.size.y / lit)
  max(min(room * 0.24, 0.03 + room * 0.03), lattice.cell.y * 0.4).clamp(0, 0.09)
}

pub fn Lamps.shine(edit self, lattice: Lattice, time: F32, pixel_size: F32) {
  (clue_count, age) = (F32(@clues.size), @age)
  radii = vec2(lit_radius(lattice, @lit_before), lit_radius(lattice, @lit))
  @items.each((_, edit lamp) => {
    lamp.glow = lamp.spark(lattice, clue_count, age, radii, time).at_least(pixel_size * 0.8)
  })
}

pub fn Lamps.draw(self, edit pass: RenderPass) {
  pass.draw_quads(
    @items,
    :add,
    lamp => Quad.square(lamp.glow.at, lamp.glow.radius * 1.8),
    (pixel, lamp) => {
      reach = (pixel.position_2d() - lamp.glow.at).length() / lamp.glow.radius
      lamp.glow.light.with_alpha(exp(-reach * reach * 1.8) * smoothstep(1.8, 1.4, reach))
    },
  )
}

// `radii` are those of a lit lamp before the latest clue, and after it.
fn Lamp.spark(self, lattice: Lattice, clue_count: F32, age: F32, radii: Vec2, time: F32) -> Spark {
  at = lattice.position(@total)
  progress = if clue_count == 0 { 1 } else { wave(age, lattice.across(at)) }
  drift = noise(at * 0.8 + vec2(time * -0.35, time * 0.1))
  twinkle = 0.95 + sin(time * (1 + @flicker * 2) + @flicker * 400) * 0.3
  (ember, ember_radius) =
    (@tint * (0.022 + @passed * 0.09), lattice.cell.y * (0.4 + min(@passed, 2) * 0.1))

  // A full field is kept low, or it would be one sheet of light.
  thinning = saturate(clue_count - 1 + progress)
  burning =
    (amber.mix(gold + 0.1, drift) * (0.85 + drift * 0.5)).mix(gold * 1.5 + 0.3, thinning) * twinkle
  if @passed == clue_count {
    Spark { at, radius: mix(radii.x, radii.y, progress), light: burning }
  } else if @passed == clue_count - 1 {
    flare = burning.mix(@tint * 2, smoothstep(0, 0.2, progress))
    Spark { at, radius: mix(radii.x, ember_radius, progress), light: flare.mix(ember, progress) }
  } else {
    Spark { at, radius: ember_radius, light: ember }
  }
}

// A spark that's smaller than a pixel would flicker, so its light is spread over a larger one.
fn Spark.at_least(self, least: F32) -> Spark {
  radius = max(@radius, least)
  Spark { at: @at, radius, light: @light * (@radius / radius).powi(2) }
}
