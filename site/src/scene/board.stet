// What's written on the blackboard.
import shading { Vec2, clamp, fract, smoothstep, vec2 }
import ../field { Field }
import ./barn { slate }
import ./colors { carton_color, chalk, gold, ink }
import ./lamps { wave }
import ./lattice { Lattice }
import ./sketch { Sketch, number_width }

// `age` is the seconds since the latest clue.
pub fn add_writing(edit sketch: Sketch, totals: Field, lattice: Lattice, age: F32) {
  if lattice.is_numbered {
    for total in 1..=totals.limit {
      at = lattice.position(F32(total))
      add_cell(edit sketch, totals, total, at, lattice.cell, wave(age, lattice.across(at)))
    }
  } else {
    add_ruler(edit sketch, totals.limit, lattice)
    add_labels(edit sketch, totals, lattice, age)
  }

  if totals.answer() is some(total) { add_answer(edit sketch, total, lattice, age) }
}

// One total, in gold if it's lit, and otherwise in the color of the packer that dimmed it.
pub fn add_cell(
  edit sketch: Sketch,
  totals: Field,
  total: Int,
  at: Vec2,
  size: Vec2,
  progress: F32,
) {
  var paper = gold, pen = ink
  if totals.objection(total) is some(clue) {
    tint = carton_color(totals.clues[clue].size)
    dimming = if totals.standing(total) == :just_dimmed { progress } else { 1 }
    (paper, pen) = (gold.mix(slate + tint * 0.025, dimming), ink.mix(tint * 0.32, dimming))
  }

  sketch.box(at, size / 2 - size.y * 0.06, size.y * 0.25, paper)
  sketch.number(total, at, min(size.y * 0.48, size.x * 0.78 / number_width(totals.limit)), pen)
}

fn add_ruler(edit sketch: Sketch, limit: Int, lattice: Lattice) {
  y = lattice.area.top_left.y + lattice.area.size.y + 0.2
  gap = if limit > 50_000 { 10_000 } else if limit > 10_000 { 5_000 } else { 1_000 }
  for total in gap..limit by gap {
    x = lattice.position(F32(total)).x
    sketch.line(vec2(x, y - 0.17), vec2(x, y - 0.12), 0.008, chalk, alpha: 0.5)
    sketch.number(total, vec2(x, y), 0.12, chalk, alpha: 0.55)
  }
}

// The lit totals are named once there's room for them all side by side.
fn add_labels(edit sketch: Sketch, totals: Field, lattice: Lattice, age: F32) {
  (area, height) = (lattice.area, F32(0.16))
  width = number_width(totals.limit) * height
  if totals.lit.size == 1 or F32(totals.lit.size) * width > area.size.x { return }
  for total in totals.lit {
    at = lattice.position(F32(total))
    x = clamp(at.x, area.top_left.x + width / 2, area.top_left.x + area.size.x - width / 2)
    y = at.y + (if at.y < area.center().y { 0.27 } else { -0.27 })
    sketch.number(total, vec2(x, y), height, chalk, alpha: wave(age, lattice.across(at)))
  }
}

// Rings spread from the last lamp, and its number is written large on the side that has room.
fn add_answer(edit sketch: Sketch, total: Int, lattice: Lattice, age: F32) {
  (lamp, middle, alpha) =
    (lattice.position(F32(total)), lattice.area.center(), smoothstep(1.6, 2.2, age))
  for ring in 0..3 {
    spread = fract(age * 0.4 + F32(ring) / 3)
    radius = lattice.cell.x / 2 + 0.1 + spread * 0.4
    half = vec2(radius, radius)
    sketch.outline(lamp, half, radius, gold, alpha * (1 - spread))
  }

  half = vec2(number_width(total) * 0.4 + 0.35, 0.72)
  side: F32 = if lamp.x < middle.x { 1 } else { -1 }
  at = vec2(lamp.x + side * (half.x + 1), middle.y)
  sketch.box(at, half, 0.3, slate * 0.5, alpha: alpha)
  sketch.outline(at, half, 0.3, gold, alpha)
  sketch.number(total, at, 0.8, gold, alpha: alpha)
}
