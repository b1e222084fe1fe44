// Numerals for the GPU. Each is one stroke of a round pen, and they're drawn once into a texture.
import gpu
import graphics { Sampler, Texture }
import math { pi }
import shading {
  Camera2d, Quad, Vec2, direction, log2, saturate, smoothstep, transparent, vec2, white,
}

pub const comma = 10
const glyph_count = 11

// A numeral is one unit high, and sits in the middle of a cell of this size.
pub const cell = vec2(1, 1.5)
const cell_pixels = 128
const pen_radius: F32 = 0.095

// Angles are in degrees, clockwise from the right.
fn arc(x: F32, y: F32, wide: F32, high: F32, from: F32, to: F32) -> List<Vec2> {
  List.filled_by(25, step => {
    degrees = shading.mix(from, to, F32(step) / 24)
    vec2(x, y) + direction(degrees * pi / 180) * vec2(wide, high)
  })
}

fn path_of(glyph: Int) -> List<Vec2> {
  match glyph {
    0 => arc(0, 0, 0.29, 0.5, 0, 360)
    1 => [vec2(-0.18, -0.32), vec2(0.06, -0.5), vec2(0.06, 0.5)]
    2 => arc(0, -0.24, 0.27, 0.26, 190, 395) + [vec2(-0.28, 0.5), vec2(0.29, 0.5)]
    3 => arc(-0.01, -0.27, 0.25, 0.23, 200, 450) + arc(-0.01, 0.23, 0.29, 0.27, 270, 520)
    4 => [vec2(0.15, 0.5), vec2(0.15, -0.5), vec2(-0.31, 0.22), vec2(0.32, 0.22)]
    5 => [vec2(0.24, -0.5), vec2(-0.18, -0.5)] + arc(-0.01, 0.18, 0.3, 0.32, 225, 510)
    6 => arc(0.2, 0.2, 0.49, 0.7, 265, 180) + arc(0, 0.2, 0.29, 0.3, 180, -180)
    7 => [vec2(-0.28, -0.5), vec2(0.29, -0.5), vec2(-0.08, 0.5)]
    8 => arc(0, -0.27, 0.24, 0.23, 90, 450) + arc(0, 0.23, 0.29, 0.27, -90, 270)
    9 => arc(-0.2, -0.2, 0.49, 0.7, 85, 0) + arc(0, -0.2, 0.29, 0.3, 0, 360)
    else => [vec2(0.03, 0.44), vec2(-0.04, 0.61)]
  }
}

data Segment { from: Vec2, to: Vec2 }

fn Segment.distance(self, point: Vec2) -> F32 {
  span = @to - @from
  along = saturate((point - @from).dot(span) / max(span.length_squared(), 0.000001))
  (point - @from - span * along).length()
}

pub fn draw_atlas() -> Texture {
  var segments = List<Segment>()
  for glyph in 0..glyph_count {
    path = path_of(glyph).map(point => point + cell * vec2(F32(glyph) + 0.5, 0.5))
    for end in 1..path.size {
      segments.push(Segment { from: path[end - 1], to: path[end] })
    }
  }

  (width, height) = (cell_pixels * glyph_count, cell_pixels * 3 / 2)
  sampler = Sampler { repeats: false, most_mipmaps: 4 }
  graphics.create_texture_by_drawing(width, height, transparent, sampler: sampler, (edit pass) => {
    pass.camera = Camera2d { top_left: Vec2.zero(), size: cell * vec2(glyph_count, 1) }
    pass.draw_quads(
      gpu.Buffer.of(segments),
      :max,
      segment => Quad.stroke(segment.from, segment.to, pen_radius),
      (pixel, segment) => {
        white.with_alpha(
          smoothstep(pen_radius, pen_radius - 0.012, segment.distance(pixel.position_2d()))
        )
      },
    )
  })
}

// How much ink a glyph has at a place in its cell, which runs from (0, 0) to (1, 1).
pub fn ink_at(atlas: Texture, glyph: F32, place: Vec2, pixels_wide: F32) -> F32 {
  uv = vec2((glyph + saturate(place.x)) / glyph_count, place.y)
  atlas.sample(uv, mip_level: log2(cell_pixels / max(pixels_wide, 1)) - 0.6).a
}
