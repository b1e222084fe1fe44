// A person's try at working out the count of one heap.
import ./factors { share_no_factor }
import ./field { Clue, Field }
import ./naming { reply_to, total_in }

// Whether a heap may still earn a star. Once that's settled, it stays so.
pub type Chance = open | lost | won

// `clues` are those on the board, and `wants_cloth` is whether the switch is on in a puzzle. The
// first `steps` of the clues have a line of working.
pub type Attempt {
  pub readonly clues: List<Clue> = [],
  pub readonly wants_cloth: Bool,
  pub readonly is_named: Bool = false,
  pub readonly reply: Text? = none,
  pub readonly steps: Size = 0,
  pub readonly chance: Chance = :open,
}
  claim @steps <= @clues.size
  // Nobody who can see a hint is still in the running for a star.
  claim if @chance == :open {
    (@is_covered() or @clues.is_empty()) and @steps == 0 and not @is_named
  }
  claim if @chance == :won { @is_named }

pub fn Attempt.new(wants_cloth: Bool) -> Attempt {
  claim result.is_covered() == wants_cloth and not result.is_named and result.reply is none
  claim result.steps == 0 and result.chance == :open

  Attempt { wants_cloth }
}

pub fn Attempt.is_covered(self) -> Bool { @wants_cloth and not @is_named }

// Call this whenever the board or the switch may have changed.
pub fn Attempt.follow(edit self, clues: [Clue], wants_cloth: Bool) {
  claim @clues == clues and @is_named == old @is_named
  claim @is_covered() == (wants_cloth and not @is_named)
  claim @reply == if clues == old @clues { old @reply } else { none }

  // The lines go just when their clues do. Undo may take back only the newest.
  claim @steps
    == if (old @clues[..@steps]).is_prefix_of(clues) {
      old @steps
    } else if clues.is_prefix_of(old @clues) {
      clues.size
    } else {
      0
    }

  spec is_seen = not wants_cloth and not clues.is_empty()
  claim @chance == if old @chance == :open and is_seen { :lost } else { old @chance }

  if @chance == :open and not wants_cloth and not clues.is_empty() { @chance = :lost }
  if clues != @clues { @reply = none }
  @steps = min(@steps, clues.size)
  if clues[..@steps] != @clues[..@steps] { @steps = 0 }
  @clues = clues
  @wants_cloth = wants_cloth
}

pub fn Attempt.name(edit self, text: Str, totals: Field) {
  require @is_covered(), totals.clues == @clues
  spec named = total_in(text, totals)
  claim @clues == old @clues and @wants_cloth == old @wants_cloth and @steps == old @steps
  claim @reply == reply_to(named, totals)

  // Only the only lit total lifts the cloth.
  claim @is_covered() != (named is some(total) and totals.lit == [total])

  // The first naming settles the star. What isn't a total on the board is no naming.
  claim @chance
    == if old @chance != :open or named is none {
      old @chance
    } else if not @is_covered() and share_no_factor(totals.sizes()) {
      :won
    } else {
      :lost
    }

  sent = total_in(text, totals)
  @reply = reply_to(sent, totals)
  @is_named = sent is not none and sent == totals.answer()
  if @chance == :open and sent is not none {
    @chance = if @is_named and totals.solves_puzzle() { :won } else { :lost }
  }
}

pub fn Attempt.has_next_step(self) -> Bool { @steps < @clues.size }

pub fn Attempt.show_step(edit self) {
  require @has_next_step()
  claim identical(self, Attempt { ..old self, steps: @steps, chance: @chance })
  claim @steps == old @steps + 1
  claim @chance == if old @chance == :open { :lost } else { old @chance }

  if @chance == :open { @chance = :lost }
  @steps += 1
}
