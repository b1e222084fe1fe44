// Where each total is on the board. They run down each column in turn, so the board reads from left
// to right as a number line does.
import shading { Vec2, floor, sqrt, vec2 }
import ../field { Field }
import ./layout { Area }

// A field of up to this many totals has room to write each of them.
const most_numbered = 500

pub data Lattice { area: Area, rows: F32, cell: Vec2, is_numbered: Bool }

pub fn Lattice.new(board: Area, limit: Int) -> Lattice {
  is_numbered = limit <= most_numbered
  (ruler_height, cell_shape): (F32, F32) = if is_numbered { (0, 1.8) } else { (0.22, 1) }
  area = Area {
    top_left: board.top_left + 0.14,
    size: board.size - vec2(0.28, 0.28 + ruler_height),
  }

  rows = max(sqrt(F32(limit) * cell_shape * area.size.y / area.size.x).ceil(), 1)
  Lattice { area, rows, cell: area.size / vec2((F32(limit) / rows).ceil(), rows), is_numbered }
}

pub fn Lattice.position(self, total: F32) -> Vec2 {
  column = floor((total - 0.5) / @rows)
  @area.top_left + vec2(column + 0.5, total - 0.5 - column * @rows) * @cell
}

// How far across the board a point is, from 0 to 1.
pub fn Lattice.across(self, point: Vec2) -> F32 { (point.x - @area.top_left.x) / @area.size.x }

// The total under a point. A lamp is too small to hit, so the nearest lit one draws the pointer.
pub fn Lattice.total_at(self, point: Vec2, totals: Field) -> Int? {
  place = ((point - @area.top_left) / @cell).map(floor)
  total = try (place.x * @rows + place.y + 1).to_int()
  if place.y < 0 or place.y >= @rows or total < 1 or total > totals.limit { return none }
  if @is_numbered or totals.lit.size > most_numbered { return total }

  var nearest = total, reach: F32 = 0.14
  for lit in totals.lit {
    distance = (@position(F32(lit)) - point).length()
    if distance < reach { (nearest, reach) = (lit, distance) }
  }

  nearest
}
