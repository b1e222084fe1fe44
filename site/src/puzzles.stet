// The puzzles. plan.stet says how to read their floors.
import random { Rng }
import ./field { CartonSize, Total }

// `sizes` are the cartons on the shelf. A puzzle with a `known_total` always has the same heap.
pub data Puzzle {
  title: Text,
  limit: Total,
  sizes: List<CartonSize>,
  plan: Text,
  known_total: Total? = none,
}

// A heap is always over a third of its limit, so that there's something to pour.
pub fn Puzzle.draw_total(self, edit rng: Rng) -> Total {
  claim if @known_total is none { @limit / 3 < result <= @limit }

  @known_total else Total(@limit - rng.below(@limit - @limit / 3))
}

pub const puzzles: List<Puzzle> = [
  Puzzle {
    title: "The first basket",
    limit: 70,
    sizes: [4, 6, 8, 9, 12],
    plan: """
      . . . .   . .  .  # .  . #
      # . . >   > >  v  . .  . .
      > > > P>^ > U> >  > P> > .
      . . . .   . .  .  . .  . .
      . . # .   . .  .  . .  # #
      """,
  },
  Puzzle {
    title: "Market day",
    limit: 500,
    sizes: [3, 4, 6, 7, 8, 9, 12],
    plan: """
      . . #   . >  > P>v > v  . #
      . . .   # ^  # v   # Uv . .
      > > P>v > U^ . >   > v  # .
      . . >   > ^  . .   # v  . .
      # . .   . .  # .   . P> > .
      """,
  },
  // Taken in twos, threes, fours, fives or sixes, this heap has one egg left over.
  Puzzle {
    title: "The old riddle",
    limit: 420,
    known_total: 301,
    sizes: [2, 3, 4, 5, 6, 7],
    plan: """
      . > P>v > Uv  # . >  P>v > v
      . ^ >   > v   . # ^  >   > Uv
      > ^ #   . v   > > ^  #   . v
      . . .   # Pv> ^ # U^ .   . Pv
      # . .   . >   > > ^  #   . <
      """,
  },
  Puzzle {
    title: "The bakery's order",
    limit: 8_000,
    sizes: [12, 14, 15, 16, 18, 20, 21, 25],
    plan: """
      # . . .   # >  > P>v > v  #
      . . # .   . ^  # v   # Uv .
      > v . >   > ^  # >   > v  .
      . v # ^   # U^ . .   # v  .
      . > > P>^ > ^  # .   < P< .
      """,
  },
  Puzzle {
    title: "The county fair",
    limit: 30_000,
    sizes: [8, 10, 11, 12, 13, 14, 15, 18],
    plan: """
      # . >   > Uv  # >   > U> v .
      . . ^   # v   . P^> > >  v #
      > > P^> > v   # ^   < #  > v
      . . #   . Pv> > >   ^ .  # Pv
      . # .   . >   > U>  ^ #  . <
      """,
  },
  Puzzle {
    title: "The great heap",
    limit: 100_000,
    sizes: [10, 11, 12, 14, 15, 18, 20, 21, 24, 25, 27],
    plan: """
      . # .   . >  P>v > v   # . <
      . . #   . ^  v   # Uv  . # P^
      > v >   > ^  >   > v   > > ^
      . v ^   # U^ .   # Pv> ^ # U^
      # > P>^ > ^  #   . >   > > ^
      """,
  },
  Puzzle {
    title: "Only small cartons",
    limit: 100_000,
    sizes: [4, 6, 7, 8, 9, 10, 11, 12, 13, 15],
    plan: """
      > P>v > Uv  # >   > Uv  # .  <
      ^ >   > v   . ^   # v   . #  P^
      ^ #   . Pv> v P^> > v   # >  ^
      . .   # v   > ^   # Pv> > ^  .
      # .   . >   > U^  . >   > U^ #
      """,
  },
]
