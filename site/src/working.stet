// The working, which finds a heap from its remainders a clue at a time.
import ./field { Clue, Total, comes_round_every, spacing_for }

// Totals are tried from `from`, in steps of `stride`, and `leaves` is what each leaves in the
// clue's size. The last of them is `reached`, and those that fit from there on are `gap` apart.
pub data Step { clue: Clue, from: Int, stride: Int, leaves: List<Int>, reached: Int, gap: Int }

spec fn fits(total: Int, clues: [Clue]) -> Bool {
  every clue in clues { total % clue.size == clue.left_over }
}

spec fn is_first_to_fit(total: Int, clues: [Clue]) -> Bool {
  total >= 1 and fits(total, clues) and every lower in 1..total { not fits(lower, clues) }
}

// Every figure in a step is true of the clues so far, of which its own is the last.
pub spec fn is_true_step(step: Step, earlier: [Clue], so_far: [Clue]) -> Bool {
  so_far.last() == step.clue
    and is_first_to_fit(step.from, earlier)
    and comes_round_every(step.stride, earlier)
    and step.leaves.size >= 1
    and step.reached == step.from + (step.leaves.size - 1) * step.stride
    and is_first_to_fit(step.reached, so_far)
    and comes_round_every(step.gap, so_far)
    and every index, left in step.leaves {
      left == (step.from + index * step.stride) % step.clue.size
    }
}

// A stride from a total that fits passes over no other that does, and lands on one.
proof fn next_to_fit(total: Total, next: Total, stride: Int, clues: [Clue]) {
  require fits(total, clues), comes_round_every(stride, clues), next == total + stride
  claim fits(next, clues)
  claim every between in total + 1..next { not fits(between, clues) }

  prove every between in total + 1..next { not fits(between, clues) } by {
    prove (between - total).abs() % stride != 0
  }
}

// The step for the clue at `index`. With no earlier clue, every total from 1 up is tried.
pub fn step_at(clues: [Clue], index: Size) -> Step {
  require index < clues.size
  claim is_true_step(result, clues[..index], clues[..index + 1])

  (clue, stride) = (clues[index], spacing_for(clues[..index]))
  from = if index == 0 { 1 } else { step_at(clues, index - 1).reached }
  var reached = from, leaves: List<Int> = [from % clue.size]
  while not clue.allows(reached) {
    invariant leaves.size >= 1 and reached == from + (leaves.size - 1) * stride
    invariant every lower in 1..reached { not fits(lower, clues[..index + 1]) }

    next = Total.of(reached + stride) else panic("no heap leaves these remainders")
    proof next_to_fit(reached, next, stride, clues[..index])
    reached = next
    leaves.push(reached % clue.size)
  }

  Step { clue, from, stride, leaves, reached, gap: spacing_for(clues[..index + 1]) }
}

pub fn line_at(clues: [Clue], index: Size) -> Text {
  step = step_at(clues, index)
  (reached, gap) = (step.reached.with_commas(), step.gap.with_commas())
  clue = "{step.clue.size}s leave {step.clue.left_over}"
  if index == 0 { return "{clue}: start at {reached}, and count in {gap}s." }

  (from, stride) = (step.from.with_commas(), step.stride.with_commas())
  leaves = step.leaves.map(left => "{left}").join(", ")
  sum = "{from} + {step.leaves.size - 1} × {stride} = {reached}"
  "{clue}: from {from}, steps of {stride} leave {leaves}. So {sum}. Now count in {gap}s."
}
