// A list of shapes to draw, in which later ones cover earlier ones.
import shading { Rgb, Vec2, black, vec2 }
import ./digits
import ./shapes { Shape }

pub type Sketch { pub readonly shapes: List<Shape> }

pub fn Sketch.new() -> Sketch { Sketch { shapes: [] } }

pub fn Sketch.add(edit self, shape: Shape) { @shapes.push(shape) }

pub fn Sketch.box(edit self, at: Vec2, half: Vec2, rounding: F32, color: Rgb, alpha: F32 = 1) {
  @add(Shape { at, half, rounding, color, alpha })
}

pub fn Sketch.block(edit self, at: Vec2, half: Vec2, rounding: F32, color: Rgb) {
  @add(Shape { form: :block, at, half, rounding, color })
}

pub fn Sketch.outline(edit self, at: Vec2, half: Vec2, rounding: F32, color: Rgb, alpha: F32) {
  @add(Shape { form: :outline, at, half, rounding, color, alpha })
}

pub fn Sketch.disc(edit self, at: Vec2, radius: F32, color: Rgb, alpha: F32 = 1) {
  @box(at, vec2(radius, radius), radius, color, alpha: alpha)
}

pub fn Sketch.glow(edit self, at: Vec2, radius: F32, color: Rgb, alpha: F32) {
  @add(Shape { at, half: vec2(radius, radius), rounding: radius, blur: radius * 1.4, color, alpha })
}

pub fn Sketch.shadow(edit self, at: Vec2, half: Vec2, rounding: F32) {
  @add(Shape { at: at + vec2(0.03, 0.07), half, rounding, blur: 0.1, color: black, alpha: 0.62 })
}

pub fn Sketch.line(edit self, from: Vec2, to: Vec2, radius: F32, color: Rgb, alpha: F32 = 1) {
  (half, facing) =
    (vec2((to - from).length() / 2 + radius, radius), (to - from).normalize_or_zero())
  @add(Shape { at: (from + to) / 2, half, rounding: radius, facing, color, alpha })
}

// Writes a number that's centered on `at`.
pub fn Sketch.number(edit self, value: Int, at: Vec2, height: F32, color: Rgb, alpha: F32 = 1) {
  half = digits.cell * (height / 2)
  var left = at - vec2(number_width(value) * height / 2, 0)
  for mark in value.with_commas().bytes {
    step = vec2(advance(mark) * height, 0)
    glyph = F32(mark.to_digit(10) else digits.comma)
    @add(Shape { form: :glyph, glyph, at: left + step / 2, half, color, alpha })
    left += step
  }
}

// How wide a number is when it's one unit high.
pub fn number_width(value: Int) -> F32 { value.with_commas().bytes.sum(advance) }

fn advance(mark: u8) -> F32 {
  if mark == ',' { 0.38 } else { 0.86 }
}
