// Where things are in the picture. A square of the floor is one unit wide, and the floor's top left
// corner is the origin.
import shading { Camera2d, Vec2, floor, vec2 }
import ../grid { Heading, Spot }

pub const floor_size = vec2(F32(grid.columns), F32(grid.rows))

pub data Area { top_left: Vec2, size: Vec2 }

pub fn Area.center(self) -> Vec2 { @top_left + @size / 2 }

// `wall_foot` is the y where the back wall meets the ground, and `heap` is the middle of its base.
// The hens stroll in the `yard`. The `working` goes over the nest, which is empty once there's a
// clue.
pub data Layout {
  camera: Camera2d,
  board: Area,
  wall_foot: F32,
  heap: Vec2,
  yard: Area,
  working: Area,
}

// The heap is beside the floor in a wide window, and behind it in a tall one. The board gets
// whatever room is left, and in a tall window it gives up some to the working. The floor never
// moves for that.
pub fn Layout.new(aspect: F32, has_working: Bool = false) -> Layout {
  is_wide = aspect > 1.1
  (left, top): (F32, F32) = if is_wide { (-4.7, -3.9) } else { (-0.25, -7) }
  (right, bottom) = (floor_size.x + 0.25, floor_size.y + 0.25)
  height = max(bottom - top, (right - left) / aspect)
  size = vec2(height * aspect, height)
  top_left = vec2((left + right - size.x) / 2, bottom - height)

  wall_foot: F32 = if is_wide { -0.35 } else { -3 }
  usual_foot = wall_foot - 0.6
  board_foot = if has_working and not is_wide {
    min(max(top_left.y + 3.4, -6.8), usual_foot)
  } else {
    usual_foot
  }

  board_corner = top_left + vec2(0.35, 0.25)
  working_corner = vec2(top_left.x + 0.15, if is_wide { 0 } else { board_foot + 0.2 })
  working_end = if is_wide { vec2(-0.2, bottom - 0.1) } else { vec2(right - 0.15, -0.4) }
  Layout {
    camera: Camera2d { top_left, size },
    board: Area { top_left: board_corner, size: vec2(size.x - 0.7, board_foot - board_corner.y) },
    wall_foot,
    heap: if is_wide { vec2(-2.4, 3.1) } else { vec2(2.2, -1.2) },
    yard: Area {
      top_left: if is_wide { vec2(-4.2, 4.7) } else { vec2(6, -1.4) },
      size: vec2(3.5, 0.4),
    },
    working: Area { top_left: working_corner, size: working_end - working_corner },
  }
}

// `uv` runs from (0, 0) to (1, 1) across the picture.
pub fn Layout.point_at(self, uv: Vec2) -> Vec2 { @camera.top_left + uv * @camera.size }

// An area's corner and size, as shares of the picture.
pub fn Layout.share_of(self, area: Area) -> Area {
  Area {
    top_left: (area.top_left - @camera.top_left) / @camera.size,
    size: area.size / @camera.size,
  }
}

pub fn center_of(spot: Spot) -> Vec2 {
  vec2(F32(grid.column_of(spot)) + 0.5, F32(grid.row_of(spot)) + 0.5)
}

pub fn spot_under(point: Vec2) -> Spot? {
  grid.spot_at(try floor(point.x).to_int(), try floor(point.y).to_int())
}

pub fn vector_of(heading: Heading) -> Vec2 { vec2(F32(heading.across), F32(heading.down)) }
