// A floor plan, which is written as a picture with one word for each square.
//
// `.` is bare paving, `#` a bale, `P` a bay for a packer, and `U` an unpacker. The arrows `> v < ^`
// are belts, and a packer's second arrow is its chute.
import ./field { CartonSize }
import ./floor { Floor, Ground }
import ./grid { Heading, all_spots, hopper }

table heading_of(mark: u8) -> Heading? {
  '>'  => :east
  'v'  => :south
  '<'  => :west
  '^'  => :north
  else => none
}

table ground_of(mark: u8) -> Ground {
  '#'  => :bale
  'P'  => :bay
  else => :paving
}

// The plan's bays and bales, with nothing built.
pub fn bare_floor(plan: Str) -> Floor { Floor(squares(plan).map(word => ground_of(word[0]))) }

// The whole plan, with one of `sizes` for each bay, in the order that the eggs reach them.
pub fn built_floor(plan: Str, sizes: [CartonSize]) -> Floor {
  var floor = bare_floor(plan)
  words = squares(plan)
  for spot in all_spots {
    word = words[spot]
    if word[0] == 'U' { floor.place(spot, :unpacker) }
    if word[0] == 'P' { floor.place(spot, :packer(sizes[0])) }
    for heading in word.bytes.filter_map(heading_of) { floor.link(spot, heading) }
  }

  bays = floor.route(hopper).filter(spot => floor.tiles[spot].ground == :bay)
  for index, bay in bays { floor.place(bay, :packer(sizes[index])) }
  floor
}

fn squares(plan: Str) -> List<Str> { plan.words().list() }
