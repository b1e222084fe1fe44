// Cartons, which have one cup for each egg of their size.
import shading { Vec2, sqrt, vec2 }
import ../field { CartonSize }

// The cups of one carton, in rows that fit inside a box. `pitch` is how far apart they are.
pub data Cups { size: CartonSize, columns: Int, pitch: F32 }

pub fn Cups.new(size: CartonSize, half: Vec2) -> Cups {
  rows = sqrt(F32(size) / 1.3 + 1).to_int_clamped(1, 5)
  columns = size.ceil_div(rows)
  Cups { size, columns, pitch: 2 * min(half.x / F32(columns), half.y / F32(rows)) }
}

// Where a cup is, from the carton's middle. A short last row is centered.
pub fn Cups.offset(self, cup: Int) -> Vec2 {
  (row, rows) = (cup / @columns, @size.ceil_div(@columns))
  in_row = min(@columns, @size - row * @columns)
  vec2(F32(cup % @columns) - F32(in_row - 1) / 2, F32(row) - F32(rows - 1) / 2) * @pitch
}
