// The few shapes that nearly everything is drawn with. Each is cut out of a quad by its shader.
import graphics { Texture }
import shading { Quad, Rgb, Rgba, Vec2, noise, rgb, saturate, smoothstep, sqrt, vec2, vec3 }
import ./digits

pub type Form = flat | block | outline | straw | egg | glyph

// `half` is half of the width and height, and `facing` is where the shape's own x axis points.
pub data Shape {
  form: Form = :flat,
  at: Vec2,
  half: Vec2,
  color: Rgb,
  alpha: F32 = 1,
  rounding: F32 = 0,
  blur: F32 = 0,
  facing: Vec2 = vec2(1, 0),
  glyph: F32 = 0,
}

pub fn Shape.quad(self, pixel_size: F32) -> Quad {
  reach = @half + (@blur + pixel_size)
  Quad { center: @at, across: @facing * reach.x, down: @facing.perpendicular() * reach.y }
}

pub fn Shape.color_at(self, point: Vec2, pixel_size: F32, numerals: Texture) -> Rgba {
  offset = point - @at
  local = vec2(offset.dot(@facing), offset.dot(@facing.perpendicular()))
  if @form == :egg { return @egg_color(offset, local, pixel_size) }
  if @form == :glyph {
    ink = digits.ink_at(numerals, @glyph, local / @half / 2 + 0.5, @half.x * 2 / pixel_size)
    return @color.with_alpha(@alpha * ink)
  }

  distance = box_distance(local, @half, @rounding)
  alpha = @alpha * inside(distance, pixel_size + @blur)

  // A block's rim catches the light along its top, and is in shade along its bottom.
  rim = smoothstep(-0.045, 0, distance)
  relief = 1 - offset.y / max(@half.x, @half.y) * (0.14 + rim * 0.45)
  match @form {
    :block => (@color * relief).with_alpha(alpha)
    :outline => @color.with_alpha(alpha * inside(-distance - 0.035, pixel_size))
    :straw => (@color * relief * (0.5 + noise(point * vec2(7, 55)) * 0.85)).with_alpha(alpha)
    else => @color.with_alpha(alpha)
  }
}

// An egg is an ellipse that narrows toward its tip, and is lit as a ball would be.
fn Shape.egg_color(self, offset: Vec2, local: Vec2, pixel_size: F32) -> Rgba {
  along = local.x / @half.x
  reach = vec2(along, local.y / @half.y * (1 + along * 0.17)).length()
  slope = offset.normalize_or_zero() * min(reach, 1)
  normal = vec3(slope.x, slope.y, sqrt(saturate(1 - reach * reach)))
  light = saturate(normal.dot(vec3(-0.38, -0.55, 0.74)))
  shell = @color * rgb(0.36, 0.24, 0.2).mix(rgb(1, 1, 1), light) + light.powi(24) * 0.16
  shell.with_alpha(@alpha * inside((reach - 1) * @half.y, pixel_size))
}

// How far a point is outside a box with round corners, whose center is the origin.
pub fn box_distance(point: Vec2, half: Vec2, rounding: F32) -> F32 {
  corner = point.abs() - half + rounding
  corner.max(Vec2.zero()).length() + min(max(corner.x, corner.y), 0) - rounding
}

// Goes from 1 inside a shape to 0 outside it, over an edge of about the given width.
pub fn inside(distance: F32, edge: F32) -> F32 { smoothstep(edge * 0.7, edge * -0.7, distance) }
