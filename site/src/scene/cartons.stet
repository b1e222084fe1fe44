// Cartons, which have one cup for each egg of their size.
import shading { Vec2, log2, random, sqrt, vec2 }
import ../field { CartonSize }
import ./colors { carton_color }
import ./eggs { egg }
import ./sketch { Sketch }

// The cups of one carton, in rows that fit inside a box. `pitch` is how far apart they are.
pub data Cups { size: CartonSize, columns: Int, pitch: F32 }

pub fn Cups.new(size: CartonSize, half: Vec2) -> Cups {
  rows = sqrt(F32(size) / 1.3 + 1).to_int_clamped(1, 5)
  columns = size.ceil_div(rows)
  Cups { size, columns, pitch: 2 * min(half.x / F32(columns), half.y / F32(rows)) }
}

// Where a cup is, from the carton's middle. A short last row is centered.
pub fn Cups.offset(self, cup: Int) -> Vec2 {
  (row, rows) = (cup / @columns, @size.ceil_div(@columns))
  in_row = min(@columns, @size - row * @columns)
  vec2(F32(cup % @columns) - F32(in_row - 1) / 2, F32(row) - F32(rows - 1) / 2) * @pitch
}

const carton_half = vec2(0.225, 0.185)

fn add_cardboard(edit sketch: Sketch, at: Vec2, size: CartonSize) {
  sketch.block(at + vec2(0, 0.05), carton_half, 0.06, carton_color(size) * 0.25)
  sketch.block(at, carton_half, 0.06, carton_color(size) * 0.85)
}

pub fn add_full_carton(edit sketch: Sketch, at: Vec2, size: CartonSize) {
  add_cardboard(edit sketch, at, size)
  cups = Cups(size, carton_half - 0.04)
  for cup in 0..size {
    sketch.add(egg(at + cups.offset(cup), cups.pitch * 0.56, cup))
  }
}

// The stack grows with the logarithm of the count, so that thousands still fit on one square.
pub fn add_stack(edit sketch: Sketch, at: Vec2, count: Int, size: CartonSize) {
  shown = min(count, (log2(F32(count) + 1) * 2).to_int_clamped(0, 28))
  for corner in 0..4 {
    foot = at + vec2(F32(corner % 2) - 0.5, F32(corner / 2) - 0.6) * vec2(0.46, 0.4)
    height = (shown + corner) / 4
    for level in 0..height {
      lean = (random(level * 4 + corner) - 0.5) * 0.04
      place = foot + vec2(lean, F32(level) * -0.07)
      if level == height - 1 {
        add_full_carton(edit sketch, place, size)
      } else {
        add_cardboard(edit sketch, place, size)
      }
    }
  }
}
