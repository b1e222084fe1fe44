// One lamp for each possible total. A new clue crosses the board as a wave, and puts lamps out.
import gpu
import graphics { RenderPass }
import math { pi }
import shading {
  Quad, Rgb, Vec2, exp, fract, mix, noise, random, saturate, sin, smoothstep, sqrt, srgb, vec2,
}
import ../field { Clue, Field, Standing }
import ./colors { carton_color, gold }
import ./lattice { Lattice }

const amber = srgb(0xff8f3a)

// After this many seconds, any wave or celebration is well over.
pub const long_ago: F32 = 60

data Spark { at: Vec2 = Vec2.zero(), radius: F32 = 1, light: Rgb = shading.black }

// `passed` is how many clues the total agreed with before one dimmed it, and `tint` is that one's
// color.
data Lamp {
  total: u32,
  standing: Standing,
  passed: F32,
  tint: Rgb,
  flicker: F32,
  glow: Spark = Spark {},
}

// `age` is the seconds since the latest clue.
pub type Lamps {
  items: gpu.Buffer<Lamp>,
  clues: List<Clue>,
  lit_before: F32,
  lit: F32,
  pub readonly age: F32 = 0,
}

pub fn Lamps.new(totals: Field) -> Lamps {
  lit = F32(totals.lit.size)
  Lamps { items: gpu.Buffer.of(lamps_for(totals)), clues: totals.clues, lit_before: lit, lit }
}

// The lamps as they are long after the latest clue's wave has passed.
pub fn Lamps.settled(totals: Field) -> Lamps { Lamps { ..Lamps(totals), age: long_ago } }

fn lamps_for(totals: Field) -> List<Lamp> {
  // There's a lamp for each total, and it's lit just if that total is.
  claim result.size == totals.limit
  claim every index, lamp in result {
    lamp.total == index + 1 and (lamp.standing == :lit) == totals.lit.has(index + 1)
  }

  List.filled_by(totals.limit, index => {
    objection = totals.objection(index + 1)
    Lamp {
      total: u32(index + 1),
      standing: totals.standing(index + 1),
      passed: F32(objection else totals.clues.size),
      tint: if objection is some(clue) { carton_color(totals.clues[clue].size) } else { gold },
      flicker: random(index),
    }
  })
}

pub fn Lamps.follow(edit self, totals: Field, seconds: F32) {
  @age += seconds
  if totals.clues == @clues and totals.limit == @items.size { return }
  lit_before = max(@lit, F32(totals.lit.size))
  self = Lamps { ..Lamps(totals), lit_before }
}

// Goes from 0 to 1 as the latest clue's wave passes a place on the board.
pub fn wave(age: F32, across: F32) -> F32 { smoothstep(0, 0.5, age - 0.55 - across * 0.8) }

// The fewer lamps are lit, the larger they burn.
fn lit_radius(lattice: Lattice, lit: F32) -> F32 {
  room = sqrt(lattice.area.size.x * lattice.area.size.y / lit)
  max(min(room * 0.24, 0.03 + room * 0.03), lattice.cell.y * 0.4).clamp(0, 0.09)
}

// What all of the lamps share in one frame. The radii are those of a lit lamp.
data Mood {
  lattice: Lattice,
  clue_count: F32,
  age: F32,
  time: F32,
  radius_before: F32,
  radius: F32,
}

pub fn Lamps.shine(edit self, lattice: Lattice, time: F32, pixel_size: F32) {
  mood = Mood {
    lattice,
    clue_count: F32(@clues.size),
    age: @age,
    time,
    radius_before: lit_radius(lattice, @lit_before),
    radius: lit_radius(lattice, @lit),
  }

  @items.each((_, edit lamp) => { lamp.glow = lamp.spark(mood).at_least(pixel_size) })
}

pub fn Lamps.draw(self, edit pass: RenderPass) {
  pass.draw_quads(
    @items,
    :add,
    lamp => Quad.square(lamp.glow.at, lamp.glow.radius * 1.8),
    (pixel, lamp) => {
      reach = (pixel.position_2d() - lamp.glow.at).length() / lamp.glow.radius
      lamp.glow.light.with_alpha(exp(-reach * reach * 1.8) * smoothstep(1.8, 1.4, reach))
    },
  )
}

fn Lamp.spark(self, mood: Mood) -> Spark {
  at = mood.lattice.position(F32(@total))
  progress = wave(mood.age, mood.lattice.across(at))
  if mood.clue_count == 0 { return @in_full_field(at, mood) }
  if @standing == :dim { return @ember(at, mood) }

  before = if mood.clue_count == 1 {
    @in_full_field(at, mood)
  } else {
    @star(at, mood.radius_before, mood)
  }

  if @standing == :lit { return before.mix(@star(at, mood.radius, mood), progress) }
  flare = before.mix(Spark { ..before, light: @tint * 2 }, smoothstep(0, 0.2, progress))
  flare.mix(@ember(at, mood), progress)
}

fn Lamp.star(self, at: Vec2, radius: F32, mood: Mood) -> Spark {
  twinkle = 0.95 + sin(mood.time * (1 + @flicker * 2) + @flicker * 400) * 0.3
  Spark { at, radius, light: (gold * 1.5 + 0.2) * twinkle }
}

fn Lamp.ember(self, at: Vec2, mood: Mood) -> Spark {
  Spark {
    at,
    radius: mood.lattice.cell.y * (0.4 + min(@passed, 2) * 0.1),
    light: @tint * (0.022 + @passed * 0.09),
  }
}

// Lamps that are too small to tell apart would make one flat sheet. So they burn low, and take
// turns to swell.
fn Lamp.in_full_field(self, at: Vec2, mood: Mood) -> Spark {
  pitch = mood.lattice.cell.y
  drift = noise(at * vec2(0.45, 0.9) + vec2(mood.time * -0.3, sin(at.x + mood.time * 0.4) * 0.5))
  level = mix(0.16 + drift * drift * 0.6, 0.9 + drift * 0.6, smoothstep(0.02, 0.06, pitch))
  resting = Spark { at, radius: pitch * 0.4, light: amber.mix(gold, drift) * level }

  share = pitch * pitch * 130
  turn = fract(@flicker + mood.time * share / 3) / share
  swell = sin(saturate(turn) * pi)
  resting.mix(@star(at, max(0.012 + drift * 0.02, pitch * 0.45), mood), swell * swell)
}

fn Spark.mix(self, other: Spark, amount: F32) -> Spark {
  Spark {
    at: @at,
    radius: mix(@radius, other.radius, amount),
    light: @light.mix(other.light, amount),
  }
}

// A spark that's smaller than a pixel would flicker, so its light is spread over a larger one.
fn Spark.at_least(self, least: F32) -> Spark {
  radius = max(@radius, least)
  Spark { at: @at, radius, light: @light * (@radius / radius).powi(2) }
}
