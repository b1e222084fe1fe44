// The belts. Each square has a piece for every way in, which runs straight or bends to the way out.
import math { pi }
import shading { Rgb, Rgba, Vec2, abs, black, cos, fract, sin, smoothstep, srgb }
import ../floor { Floor }
import ../grid { Heading, Spot, all_spots, hopper }
import ./colors { gold, steel }
import ./layout { center_of, vector_of }
import ./shapes { inside }

const rubber = srgb(0x2b2d33)

pub data Track { center: Vec2, entry: Vec2, exit: Vec2 }

pub fn Track.new(spot: Spot, entry: Heading, exit: Heading) -> Track {
  Track { center: center_of(spot), entry: vector_of(entry), exit: vector_of(exit) }
}

fn Track.is_straight(self) -> Bool { abs(@entry.dot(@exit)) > 0.5 }

// The corner of the square that a bend goes round.
fn Track.pivot(self) -> Vec2 { @center + (@exit - @entry) / 2 }

// `along` goes from 0 where the track enters its square to 1 where it leaves.
pub fn Track.point(self, along: F32, aside: F32) -> Vec2 {
  if @is_straight() {
    return @center + @exit * (along - 0.5) + @exit.perpendicular() * aside
  }

  radius = 0.5 - aside * @entry.perpendicular().dot(@exit)
  @pivot() + (@entry * sin(along * pi / 2) - @exit * cos(along * pi / 2)) * radius
}

// How far along the track a point is, and how far from its middle.
fn Track.locate(self, point: Vec2) -> (F32, F32) {
  if @is_straight() {
    return ((point - @center).dot(@exit) + 0.5, abs((point - @center).cross(@exit)))
  }

  spoke = point - @pivot()
  (spoke.dot(@entry).atan2(-spoke.dot(@exit)) * 2 / pi, abs(spoke.length() - 0.5))
}

pub data Belt { track: Track, half_width: F32, rail: Rgb, is_start: Bool, is_end: Bool }

// A belt that carries only leftovers is narrow and has gold rails. Those come first, so that they
// run in under the wide ones.
pub fn pieces(floor: Floor) -> List<Belt> {
  main_line = floor.route(hopper)
  chutes =
    floor.bays().filter_map(bay => floor.down_chute(bay)).flat_map(start => floor.route(start))
  narrow = chutes.filter(spot => not main_line.has(spot))

  var belts = List<Belt>()
  for spot in all_spots {
    exit = floor.tiles[spot].exit
    var entries = floor.entries(spot)
    is_start = entries.is_empty()
    if is_start and exit is some(heading) { entries.push(heading) }
    for entry in entries {
      source = grid.neighbor(spot, entry.reversed()) else spot
      is_narrow = narrow.has(source) or floor.down_chute(source) == spot
      belts.push(Belt {
        track: Track(spot, entry, exit else entry),
        half_width: if is_narrow { 0.22 } else { 0.38 },
        rail: if is_narrow { gold } else { steel },
        is_start,
        is_end: exit is none,
      })
    }
  }

  belts.sorted_by(belt => belt.half_width > 0.3)
}

// The tread moves a whole square as `phase` goes from 0 to 1, just as the eggs do.
pub fn Belt.color_at(self, point: Vec2, phase: F32, pixel_size: F32) -> Rgba {
  (along, from_middle) = @track.locate(point)
  is_rounded = if along < 0.5 { @is_start } else { @is_end }
  aside = if is_rounded { (point - @track.center).length() } else { from_middle }
  outside = aside - @half_width

  chevron = abs(fract((along - phase + from_middle * 0.5) * 3) - 0.5) / 3
  tread = rubber * (1 + inside(chevron - 0.022, pixel_size) * 1.5)
    * (0.4 + smoothstep(-0.05, -0.15, outside) * 0.6)
  rail = @rail * (1 - abs(outside + 0.025) * 20)
  surface = rail.mix(tread, inside(outside + 0.05, pixel_size))

  cover = inside(outside, pixel_size)
  black.mix(surface, cover).with_alpha(max(cover, smoothstep(0.1, -0.02, outside) * 0.6))
}
