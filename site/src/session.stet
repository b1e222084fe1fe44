// The game that's being played.
import ./game { Game }
import ./plan
import ./puzzles { puzzles }

pub var game = Game(plan.built_floor(puzzles[5].plan, [27, 25, 14, 11]), 100_000, 91_234)

pub fn tick() { @game.tick() }
