// What has been built on the barn's floor.
import json { Json }
import ./field { CartonSize }
import ./grid { Heading, Spot, hopper, neighbor, spot_count }
import ./station { Machine }

// Packers are heavy, and only a bay will take one. Nothing can be built on a bale of straw.
pub type Ground = paving | bay | bale

// `chute` is a packer's second belt, which carries its leftovers.
pub data Tile {
  ground: Ground,
  machine: Machine = :belt,
  exit: Heading? = none,
  chute: Heading? = none,
}

pub type Floor { pub readonly tiles: List<Tile> }
  claim @tiles.size == spot_count
  claim @tiles[hopper].machine == :belt
  claim every tile in @tiles {
    if tile.machine is :packer(_) { tile.ground == :bay }
  }
  claim every tile in @tiles {
    if tile.ground == :bale { tile == Tile { ground: :bale } }
  }
  claim every tile in @tiles {
    tile.chute is none or (tile.machine is :packer(_) and tile.chute != tile.exit)
  }
  claim every spot in 0..spot_count {
    is_open_way(@tiles, spot, @tiles[spot].exit) and is_open_way(@tiles, spot, @tiles[spot].chute)
  }

// Its claims are tested when a floor is read.
pub Floor is Json { is_saved = true }

// A belt runs onto a square that can take it, and doesn't meet another head on.
fn is_open_way(tiles: [Tile], from: Spot, way: Heading?) -> Bool {
  heading = way else return true
  to = neighbor(from, heading) else return false
  back = heading.reversed()
  to != hopper and tiles[to].ground != :bale and tiles[to].exit != back and tiles[to].chute != back
}

// No edit adds, moves or removes a bay or a bale.
pub spec fn has_same_ground(one: Floor, other: Floor) -> Bool {
  every spot in 0..spot_count { one.tiles[spot].ground == other.tiles[spot].ground }
}

pub fn Floor.new(grounds: [Ground]) -> Floor {
  require grounds.size == spot_count

  Floor { tiles: grounds.map(ground => Tile { ground }) }
}

pub fn Floor.bays(self) -> List<Spot> { grid.all_spots.filter(spot => @tiles[spot].ground == :bay) }

pub fn Floor.next(self, spot: Spot) -> Spot? { neighbor(spot, try @tiles[spot].exit) }
pub fn Floor.down_chute(self, spot: Spot) -> Spot? { neighbor(spot, try @tiles[spot].chute) }

// The headings of the belts that run onto a spot.
pub fn Floor.entries(self, spot: Spot) -> List<Heading> {
  Heading.all.filter(heading => {
    behind = neighbor(spot, heading.reversed()) else return false
    @tiles[behind].exit == heading or @tiles[behind].chute == heading
  })
}

pub fn Floor.is_built(self, spot: Spot) -> Bool {
  tile = @tiles[spot]
  spot == hopper or tile.machine != :belt or tile.exit is not none or not @entries(spot).is_empty()
}

// The spots that a belt runs through, from `start` until it ends or meets itself.
pub fn Floor.route(self, start: Spot) -> List<Spot> {
  var spots: List<Spot> = [start], at = start
  while @next(at) is some(next) and not spots.has(next) {
    spots.push(next)
    at = next
  }

  spots
}

// A packer, and the square that it stands on.
pub data Packer { spot: Spot, size: CartonSize }

pub fn Floor.packer_at(self, spot: Spot) -> Packer? {
  if @tiles[spot].machine is :packer(size) { Packer { spot, size } } else { none }
}

// The packers that the belt from `start` runs through, in order.
pub fn Floor.packers_from(self, start: Spot) -> List<Packer> {
  claim every packer in result { @tiles[packer.spot].machine == :packer(packer.size) }

  var packers = List<Packer>()
  for spot in @route(start) {
    if @packer_at(spot) is some(packer) { packers.push(packer) }
  }

  packers
}

// The last packer or unpacker on the belt from `start` to `end`, if the belt gets there.
pub fn Floor.last_machine(self, start: Spot, end: Spot) -> Machine? {
  spots = @route(start)
  length = 1 + try spots.find(end)
  spots[..length].map(spot => @tiles[spot].machine).last_where(machine => machine != :belt)
}

// The spots that belts and chutes lead to from the hopper.
pub fn Floor.fed_spots(self) -> Set<Spot> {
  var fed = Set<Spot>(), ahead: List<Spot> = [hopper]
  while ahead.pop() is some(spot) {
    if fed.has(spot) { continue }
    fed.add(spot)
    if @next(spot) is some(next) { ahead.push(next) }
    if @down_chute(spot) is some(next) { ahead.push(next) }
  }

  fed
}

pub fn Floor.can_link(self, from: Spot, to: Spot) -> Bool {
  to != hopper and @tiles[from].ground != :bale and @tiles[to].ground != :bale
}

// Runs a belt from a spot to its neighbor, unless something's in the way. The first belt out of a
// packer takes its cartons, and the second is its chute.
pub fn Floor.link(edit self, from: Spot, heading: Heading) -> ignorable Bool {
  claim has_same_ground(self, old self)

  to = neighbor(from, heading) else return false
  if not @can_link(from, to) { return false }

  @tiles[to].close(heading.reversed())
  edit tile = @tiles[from]
  if tile.exit == heading or tile.chute == heading { return true }
  if tile.machine is :packer(_) and tile.exit is not none {
    tile.chute = heading
  } else {
    tile.exit = heading
  }

  true
}

pub fn Floor.can_place(self, spot: Spot, machine: Machine) -> Bool {
  ground = @tiles[spot].ground
  spot != hopper and (if machine is :packer(_) { ground == :bay } else { ground != :bale })
}

pub fn Floor.place(edit self, spot: Spot, machine: Machine) -> ignorable Bool {
  claim has_same_ground(self, old self)

  if not @can_place(spot, machine) { return false }
  @tiles[spot].machine = machine
  if machine is not :packer(_) { @tiles[spot].chute = none }
  true
}

// Takes up whatever is on a spot, and the ends of the belts that ran onto it.
pub fn Floor.erase(edit self, spot: Spot) {
  claim has_same_ground(self, old self)

  @tiles[spot] = Tile { ground: @tiles[spot].ground }
  for heading in Heading.all { @unlink(spot, heading) }
}

// The floor with its belts and unpackers taken up.
pub fn Floor.packers_only(self) -> Floor {
  claim has_same_ground(result, self)

  tiles = @tiles.map(tile => Tile {
    ground: tile.ground,
    machine: if tile.machine is :packer(_) { tile.machine } else { :belt },
  })

  Floor { tiles }
}

fn Floor.unlink(edit self, spot: Spot, heading: Heading) {
  if neighbor(spot, heading) is some(other) { @tiles[other].close(heading.reversed()) }
}

fn Tile.close(edit self, heading: Heading) {
  if @exit == heading { @exit = none }
  if @chute == heading { @chute = none }
}
