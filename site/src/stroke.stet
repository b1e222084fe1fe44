// One press and drag over the floor, which lays a belt or erases.
import ./floor { Floor, has_same_ground }
import ./grid { Spot, heading_toward, neighbor }

// The stroke is laid afresh over `before` each time, so that backing up takes the belt up again.
pub type Stroke {
  before: Floor,
  start: Spot,
  path: List<Spot> = [],
  is_erasing: Bool,
  has_moved: Bool = false,
  has_laid: Bool = false,
}

pub fn Stroke.new(take before: Floor, start: Spot, is_erasing: Bool) -> Stroke {
  Stroke { before, start, is_erasing }
}

// The spot that was pressed, if the pointer never left it.
pub fn Stroke.tapped(self) -> Spot? {
  if @has_moved or @is_erasing { none } else { @start }
}

// Whether it erases, or has laid any belt, even one that it has taken up since. Going along a belt
// that's there already lays none.
pub fn Stroke.has_drawn(self) -> Bool { @is_erasing or @has_laid }

// The hen works on until a stroke draws something, so it has to start from the floor as she left
// it.
pub fn Stroke.catch_up(edit self, floor: Floor) {
  if not @has_drawn() { @before = floor }
}

fn Stroke.back(self, steps: Int) -> Spot { @path.get(@path.size - 1 - steps) else @start }

// `pointed` is none while the pointer is off the floor. A quick one skips squares, so those between
// are filled in. A belt stops at an obstacle.
pub fn Stroke.reach(edit self, pointed: Spot?) {
  // Once a press has been anywhere but on its own square, it's never a tap.
  claim @tapped() == if pointed == @start { old @tapped() } else { none }

  if pointed != @start { @has_moved = true }
  target = pointed else return
  while @back(0) != target {
    heading = heading_toward(@back(0), target)
    next = neighbor(@back(0), heading) else return
    if @is_erasing {
      @path.push(next)
    } else if next == @back(1) {
      _ = @path.pop()
    } else if @before.can_link(@back(0), next) {
      @path.push(next)
      if @result() != @before { @has_laid = true }
    } else {
      return
    }
  }
}

pub fn Stroke.result(self) -> Floor {
  claim has_same_ground(result, @before)

  var floor = @before, at = @start
  if @is_erasing { floor.erase(at) }
  for spot in @path {
    if @is_erasing { floor.erase(spot) } else { floor.link(at, heading_toward(at, spot)) }
    at = spot
  }

  floor
}
