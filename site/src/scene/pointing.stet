// What's drawn at the pointer, and at a square that needs attention.
import shading { Vec2, clamp, sin, vec2 }
import ../field { Field }
import ../grid { Spot }
import ./barn { slate }
import ./board { add_cell }
import ./colors { chalk, gold }
import ./lattice { Lattice }
import ./layout { center_of }
import ./sketch { Sketch }

pub fn add_cursor(edit sketch: Sketch, spot: Spot) {
  sketch.outline(center_of(spot), vec2(0.5, 0.5), 0.1, chalk, 0.6)
}

pub fn add_beacon(edit sketch: Sketch, spot: Spot, time: F32) {
  radius = 0.74 + sin(time * 4) * 0.05
  sketch.outline(center_of(spot), vec2(radius, radius), radius, chalk, 1)
  sketch.outline(center_of(spot), vec2(radius, radius) + 0.09, radius + 0.09, gold, 0.4)
}

// A magnifying glass shows the fifteen totals around one, beside its lamp.
pub fn add_lens(edit sketch: Sketch, totals: Field, lattice: Lattice, total: Int) {
  lamp = lattice.position(F32(total))
  sketch.outline(lamp, lattice.cell.max(vec2(0.2, 0.2)) / 2 + 0.03, 0.12, chalk, 1)
  if lattice.is_numbered { return }

  cell = vec2(1.05, 0.33)
  half = cell * vec2(1.5, 2.5) + 0.12
  slack = max(lattice.area.size.y / 2 - half.y, 0)
  side: F32 = if lattice.across(lamp) < 0.5 { 1 } else { -1 }
  middle = lattice.area.center().y
  at = vec2(lamp.x + side * (half.x + 0.3), clamp(lamp.y, middle - slack, middle + slack))
  sketch.shadow(at, half + 0.05, 0.2)
  sketch.box(at, half, 0.16, slate * 0.5)
  sketch.outline(at, half, 0.16, chalk, 1)
  for index in 0..15 {
    shown = total + index - 7
    if shown < 1 or shown > totals.limit { continue }
    add_cell(
      edit sketch,
      totals,
      shown,
      at + cell * vec2(F32(index / 5 - 1), F32(index % 5 - 2)),
      cell,
      1,
    )
  }

  sketch.outline(at, cell / 2 + 0.02, 0.1, chalk, 1)
}
