// Everything that stands on the floor.
import math { tau }
import shading { Vec2, direction, sin, srgb, vec2 }
import ../field { CartonSize }
import ../floor { Floor }
import ../game { Game }
import ../grid { all_spots, hopper }
import ../station { Station }
import ./cartons { Cups }
import ./colors { carton_color, chalk, gold, ink, steel }
import ./eggs { egg }
import ./layout { center_of }
import ./shapes { Shape }
import ./sketch { Sketch }

const straw = srgb(0xd6ab4e)
const twine = srgb(0x7d4020)
const copper = srgb(0xc9793f)

// The bays and bales, which the belts are drawn over.
pub fn add_fixtures(edit sketch: Sketch, floor: Floor) {
  for spot in all_spots {
    match floor.tiles[spot].ground {
      :bay => add_bay(edit sketch, center_of(spot))
      :bale => add_bale(edit sketch, center_of(spot))
      :paving => {}
    }
  }
}

fn add_bay(edit sketch: Sketch, at: Vec2) {
  half = vec2(0.49, 0.49)
  sketch.block(at, half, 0.08, steel * 0.2)
  sketch.outline(at, half, 0.08, gold, 1)
  for corner in 0..4 {
    sketch.disc(at + direction((F32(corner) + 0.5) * tau / 4) * 0.54, 0.035, steel)
  }

  sketch.line(at - vec2(0.14, 0), at + vec2(0.14, 0), 0.025, gold)
  sketch.line(at - vec2(0, 0.14), at + vec2(0, 0.14), 0.025, gold)
}

fn add_bale(edit sketch: Sketch, at: Vec2) {
  sketch.shadow(at, vec2(0.46, 0.4), 0.12)
  side = Shape { form: :straw, at, half: vec2(0.45, 0.39), rounding: 0.12, color: straw * 0.42 }
  sketch.add(side)
  sketch.add(Shape { ..side, at: at - vec2(0, 0.1), half: vec2(0.45, 0.3), color: straw * 0.85 })
  for side_step in [vec2(-0.2, 0), vec2(0.2, 0)] {
    sketch.box(at + side_step, vec2(0.015, 0.395), 0.01, twine)
  }
}

// A machine works only while eggs are coming in, and goes through its motion once a tick.
pub fn add_machines(edit sketch: Sketch, game: Game, phase: F32) {
  add_hopper(edit sketch, center_of(hopper))
  for spot in all_spots {
    station = game.stock.stations[spot]
    motion = if game.moves.any(move => move.to == spot) { phase } else { 0 }
    match station.machine {
      :packer(size) => add_packer(edit sketch, center_of(spot), size, station, motion)
      :unpacker => add_unpacker(edit sketch, center_of(spot), motion)
      :belt => {}
    }
  }
}

fn add_hopper(edit sketch: Sketch, at: Vec2) {
  sketch.shadow(at, vec2(0.5, 0.5), 0.5)
  sketch.block(at, vec2(0.5, 0.5), 0.5, copper)
  for ring in 0..4 {
    depth = F32(ring)
    sketch.disc(
      at + vec2(0, depth * 0.015),
      0.42 - depth * 0.08,
      copper * (0.45 / (1 + depth * depth)),
    )
  }
}

fn add_unpacker(edit sketch: Sketch, at: Vec2, motion: F32) {
  sketch.shadow(at, vec2(0.48, 0.48), 0.26)
  sketch.block(at + vec2(0, 0.03), vec2(0.47, 0.47), 0.26, steel * 0.3)
  top = at - vec2(0, 0.04)
  sketch.block(top, vec2(0.47, 0.46), 0.26, steel)
  sketch.disc(top, 0.37, ink)
  for paddle in 0..6 {
    angle = (F32(paddle) + motion) * tau / 6
    elbow = top + direction(angle) * 0.21
    sketch.line(top, elbow, 0.03, copper)
    sketch.line(elbow, top + direction(angle - 0.4) * 0.31, 0.03, copper)
  }

  sketch.block(top, vec2(0.09, 0.09), 0.09, chalk)
}

// Its window shows the carton that's being filled. Cups whose leftovers have gone on stay gold.
fn add_packer(edit sketch: Sketch, at: Vec2, size: CartonSize, station: Station, motion: F32) {
  paint = carton_color(size)
  sketch.shadow(at, vec2(0.55, 0.53), 0.14)
  sketch.block(at + vec2(0, 0.03), vec2(0.53, 0.5), 0.14, paint * 0.3)
  top = at - vec2(0, 0.1 + sin(motion * tau) * 0.012)
  sketch.block(top, vec2(0.53, 0.54), 0.14, paint)
  sketch.number(size, top - vec2(0, 0.33), 0.22, ink)

  tray = top + vec2(0, 0.16)
  sketch.box(tray, vec2(0.46, 0.31), 0.08, paint * 0.05)
  cups = Cups(size, vec2(0.43, 0.28))
  for cup in 0..size {
    place = tray + cups.offset(cup)
    sketch.disc(place, cups.pitch * 0.4, if cup < station.tray_mark { gold } else { paint * 0.22 })
    if cup < station.load.loose { sketch.add(egg(place, cups.pitch * 0.58, cup)) }
  }
}
