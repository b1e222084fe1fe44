// The backdrop, which is a lamplit barn with a blackboard on its back wall.
import shading { Rgb, Vec2, abs, exp, floor, fract, modulo, noise, rgb, smoothstep, srgb, vec2 }
import ./layout { Layout, floor_size }
import ./shapes { box_distance, inside }

const wall_paint = srgb(0x7c3528)
const planks = srgb(0x70492c)
const flagstones = srgb(0x7f8272)
const oak = srgb(0xb98348)
pub const slate = srgb(0x0f2224)

pub fn backdrop(point: Vec2, places: Layout, pixel_size: F32) -> Rgb {
  from_wall = point.y - places.wall_foot
  surface = if from_wall < 0 { wall(point, pixel_size) } else { ground(point, pixel_size) }
  corner_shade = 1 - exp(-abs(from_wall) * 4) * 0.55
  blackboard(surface * lamplight(point, places) * corner_shade, point, places, pixel_size)
}

// One lamp hangs over the floor and another over the heap, and the corners fall off toward blue.
fn lamplight(point: Vec2, places: Layout) -> Rgb {
  over_floor = exp(-((point - floor_size / 2) / vec2(7, 4.6)).length_squared())
  over_heap = exp(-((point - places.heap) / 2.8).length_squared())
  rgb(0.24, 0.25, 0.36) + rgb(0.85, 0.76, 0.58) * (over_floor + over_heap * 0.75)
}

fn wall(point: Vec2, pixel_size: F32) -> Rgb {
  wall_paint * timber(vec2(point.y, point.x), pixel_size)
}

// How light a place is on boards that run along x.
fn timber(point: Vec2, pixel_size: F32) -> F32 {
  row = floor(point.y * 2.2)
  grain = noise(vec2(point.x * 1.3 + row * 17, point.y * 34))
  gap = inside((0.5 - abs(fract(point.y * 2.2) - 0.5)) / 2.2 - 0.01, pixel_size)
  (0.68 + noise(vec2(row * 7.3, point.x * 0.15)) * 0.4 + grain * 0.24) * (1 - gap * 0.6)
}

// The squares that can be built on are paved, and the rest of the barn is planked.
fn ground(point: Vec2, pixel_size: F32) -> Rgb {
  outside = box_distance(point - floor_size / 2, floor_size / 2 + 0.03, 0.1)
  wood = planks * timber(point, pixel_size) * (0.45 + smoothstep(0, 0.12, outside) * 0.55)

  square = point.map(floor)
  joint = inside(-box_distance(point - square - 0.5, vec2(0.485, 0.485), 0.07), pixel_size)
  wear = noise(square * 5.7) * 0.12 + noise(point * 4) * 0.08 + noise(point * 30) * 0.06
  stone = flagstones * (0.78 + modulo(square.x + square.y, 2) * 0.1 + wear) * (1 - joint * 0.42)
  wood.mix(stone, inside(outside, pixel_size))
}

fn blackboard(behind: Rgb, point: Vec2, places: Layout, pixel_size: F32) -> Rgb {
  distance = box_distance(point - places.board.center(), places.board.size / 2, 0.06)
  shadow = 0.35 + smoothstep(0.1, 0.4, distance) * 0.65
  frame = oak * (0.8 - abs(distance - 0.06) * 6 + noise(point * vec2(2, 30)) * 0.2)
  smudge = noise(point * vec2(0.6, 1.5)) * 0.5 + noise(point * 24) * 0.12
  (behind * shadow)
    .mix(frame, inside(distance - 0.12, pixel_size))
    .mix(slate * (0.7 + smudge), inside(distance, pixel_size))
}
