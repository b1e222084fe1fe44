// A person's try at working out the count of one heap.
import ./field { Clue, Field }
import ./naming { reply_to, total_in }

// `clues` are those on the board, and `wants_cloth` is whether the switch is on in a puzzle. The
// first `steps` of the clues have a line of working.
pub type Attempt {
  pub readonly clues: List<Clue> = [],
  pub readonly wants_cloth: Bool,
  pub readonly is_named: Bool = false,
  pub readonly reply: Text? = none,
  pub readonly steps: Size = 0,
}
  claim @steps <= @clues.size

pub fn Attempt.new(wants_cloth: Bool) -> Attempt {
  claim result.is_covered() == wants_cloth and not result.is_named and result.reply is none
  claim result.steps == 0

  Attempt { wants_cloth }
}

pub fn Attempt.is_covered(self) -> Bool { @wants_cloth and not @is_named }

// Call this whenever the board or the switch may have changed.
pub fn Attempt.follow(edit self, clues: [Clue], wants_cloth: Bool) {
  claim @clues == clues and @is_named == old @is_named
  claim @is_covered() == (wants_cloth and not @is_named)
  claim @reply == if clues == old @clues { old @reply } else { none }

  // The lines go just when their clues do.
  claim @steps == if (old @clues[..@steps]).is_prefix_of(clues) { old @steps } else { 0 }

  if clues != @clues { @reply = none }
  if @steps > clues.size or clues[..@steps] != @clues[..@steps] { @steps = 0 }
  @clues = clues
  @wants_cloth = wants_cloth
}

pub fn Attempt.name(edit self, text: Str, totals: Field) {
  require @is_covered(), totals.clues == @clues
  spec named = total_in(text, totals)
  claim @clues == old @clues and @wants_cloth == old @wants_cloth and @steps == old @steps
  claim @reply == reply_to(named, totals)

  // Only the only lit total lifts the cloth.
  claim @is_covered() != (named is some(total) and totals.lit == [total])

  sent = total_in(text, totals)
  @reply = reply_to(sent, totals)
  @is_named = sent is not none and sent == totals.answer()
}

pub fn Attempt.has_next_step(self) -> Bool { @steps < @clues.size }

pub fn Attempt.show_step(edit self) {
  require @has_next_step()
  claim identical(self, Attempt { ..old self, steps: @steps }) and @steps == old @steps + 1

  @steps += 1
}
