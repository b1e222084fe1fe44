// Where a puzzle's heap comes from. It's a port so that a test can choose the hidden total.
import random
import ./field { Total }
import ./puzzles { Puzzle }

pub port Heaps {
  draw(puzzle: Puzzle) -> Total
}

pub data RandomHeaps {}

pub RandomHeaps is Heaps {
  fn draw(self, puzzle: Puzzle) -> Total {
    var rng = random.new(Random.below(1_000_000_000))
    puzzle.draw_total(edit rng)
  }
}
