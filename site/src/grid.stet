// The squares of the barn's floor, which are numbered in rows from the top left.

pub const columns = 11
pub const rows = 5
pub const spot_count = columns * rows

pub type Spot = Int where 0 <= it < spot_count

pub const all_spots: List<Spot> = List.filled_by(spot_count, spot => Spot(spot))

// The heap is poured through a hopper, in the middle of the left edge.
pub const hopper: Spot = 2 * columns

pub table Heading | across: Int | down: Int {
  east            | 1           | 0
  south           | 0           | 1
  west            | -1          | 0
  north           | 0           | -1
}

pub fn Heading.reversed(self) -> Heading { Heading.all[(Int(self) + 2) % 4] }

pub fn column_of(spot: Spot) -> Int { spot % columns }
pub fn row_of(spot: Spot) -> Int { spot / columns }

pub fn spot_at(column: Int, row: Int) -> Spot? {
  if 0 <= column < columns and 0 <= row < rows { row * columns + column } else { none }
}

pub fn neighbor(spot: Spot, heading: Heading) -> Spot? {
  // The two squares share a side, so no belt wraps round an edge of the floor.
  claim if result is some(next) {
    (next % columns - spot % columns).abs() + (next / columns - spot / columns).abs() == 1
  }

  // A belt leads the way that it points, unless that's off the floor.
  claim result == match heading {
    :east => if spot % columns < columns - 1 { some(spot + 1) } else { none }
    :south => if spot + columns < spot_count { some(spot + columns) } else { none }
    :west => if spot % columns > 0 { some(spot - 1) } else { none }
    :north => if spot >= columns { some(spot - columns) } else { none }
  }

  spot_at(column_of(spot) + heading.across, row_of(spot) + heading.down)
}

// The first step from one spot toward another, along whichever way is farther.
pub fn heading_toward(from: Spot, to: Spot) -> Heading {
  (across, down) = (column_of(to) - column_of(from), row_of(to) - row_of(from))
  if across.abs() >= down.abs() {
    if across >= 0 { :east } else { :west }
  } else {
    if down > 0 { :south } else { :north }
  }
}

expect neighbor(hopper, :west) is none and neighbor(hopper, :north) == 11
expect neighbor(10, :east) is none and neighbor(54, :south) is none
expect heading_toward(0, 23) == :south and heading_toward(13, 0) == :west
