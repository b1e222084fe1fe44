// The puzzles. plan.stet says how to read their floors.
import json
import random { Rng }
import ./field { CartonSize, Total }
import ./floor { Floor, has_same_ground }
import ./plan

// `sizes` are the cartons on the shelf. A puzzle with a `known_total` always has the same heap.
pub data Puzzle {
  title: Text,
  limit: Total,
  sizes: List<CartonSize>,
  plan: Text,
  known_total: Total? = none,
}

// A heap is always over a third of its limit, so that there's something to pour.
pub fn Puzzle.draw_total(self, edit rng: Rng) -> Total {
  claim if @known_total is none { @limit / 3 < result <= @limit }

  @known_total else Total(@limit - rng.below(@limit - @limit / 3))
}

// Whether a floor has this puzzle's bays and bales, and only packers from its shelf.
pub fn Puzzle.allows(self, floor: Floor) -> Bool {
  claim result
    == (has_same_ground(floor, plan.bare_floor(@plan)) and every tile in floor.tiles {
      if tile.machine is :packer(size) { @sizes.has(size) }
    })

  floor.tiles.map(tile => tile.ground) == plan.bare_floor(@plan).tiles.map(tile => tile.ground)
    and floor.tiles.all(tile => tile.machine is not :packer(size) or @sizes.has(size))
}

// The floor that a text holds, if it could have been built here, and otherwise a bare one.
pub fn Puzzle.read_floor(self, text: Str) -> Floor {
  claim @allows(result)
  claim every floor: Floor {
    if json.means(text, floor) and @allows(floor) { result == floor }
  }

  claim json.means(text, result) or result == plan.bare_floor(@plan)

  if json.try_decode<Floor>(text) is some(floor) and @allows(floor) { return floor }
  plan.bare_floor(@plan)
}

pub proof fn floor_reads_back(puzzle: Puzzle, floor: Floor) {
  require puzzle.allows(floor)
  claim if json.encode(floor) returns text {
    if puzzle.read_floor(text) returns again { again == floor }
  }
}

pub const puzzles: List<Puzzle> = [
  Puzzle {
    title: "The first basket",
    limit: 70,
    sizes: [4, 6, 8, 9, 12],
    plan: """
      . . . .   . .  .  # .  . #
      # . . >   > >  v  . .  . .
      > > > P>^ > U> >  > P> > .
      . . . .   . .  .  . .  . .
      . . # .   . .  .  . .  # #
      """,
  },
  Puzzle {
    title: "Market day",
    limit: 500,
    sizes: [3, 4, 6, 7, 8, 9, 12],
    plan: """
      . . #   . >  > P>v > v  . #
      . . .   # ^  # v   # Uv . .
      > > P>v > U^ . >   > v  # .
      . . >   > ^  . .   # v  . .
      # . .   . .  # .   . P> > .
      """,
  },
  // Taken in twos, threes, fours, fives or sixes, this heap has one egg left over.
  Puzzle {
    title: "The old riddle",
    limit: 420,
    known_total: 301,
    sizes: [2, 3, 4, 5, 6, 7],
    plan: """
      . > P>v > Uv  # . >  P>v > v
      . ^ >   > v   . # ^  >   > Uv
      > ^ #   . v   > > ^  #   . v
      . . .   # Pv> ^ # U^ .   . Pv
      # . .   . >   > > ^  #   . <
      """,
  },
  Puzzle {
    title: "The bakery's order",
    limit: 8_000,
    sizes: [12, 14, 15, 16, 18, 20, 21, 25],
    plan: """
      # . . .   # >  > P>v > v  #
      . . # .   . ^  # v   # Uv .
      > v . >   > ^  # >   > v  .
      . v # ^   # U^ . .   # v  .
      . > > P>^ > ^  # .   < P< .
      """,
  },
  Puzzle {
    title: "The county fair",
    limit: 30_000,
    sizes: [8, 10, 11, 12, 13, 14, 15, 18],
    plan: """
      # . >   > Uv  # >   > U> v .
      . . ^   # v   . P^> > >  v #
      > > P^> > v   # ^   < #  > v
      . . #   . Pv> > >   ^ .  # Pv
      . # .   . >   > U>  ^ #  . <
      """,
  },
  Puzzle {
    title: "The great heap",
    limit: 100_000,
    sizes: [10, 11, 12, 14, 15, 18, 20, 21, 24, 25, 27],
    plan: """
      . # .   . >  P>v > v   # . <
      . . #   . ^  v   # Uv  . # P^
      > v >   > ^  >   > v   > > ^
      . v ^   # U^ .   # Pv> ^ # U^
      # > P>^ > ^  #   . >   > > ^
      """,
  },
  Puzzle {
    title: "Only small cartons",
    limit: 100_000,
    sizes: [4, 6, 7, 8, 9, 10, 11, 12, 13, 15],
    plan: """
      > P>v > Uv  # >   > Uv  # .  <
      ^ >   > v   . ^   # v   . #  P^
      ^ #   . Pv> v P^> > v   # >  ^
      . .   # v   > ^   # Pv> > ^  .
      # .   . >   > U^  . >   > U^ #
      """,
  },
]
