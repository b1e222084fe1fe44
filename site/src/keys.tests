// What the keyboard can build on the floor, and find out about the board.
import random
import test_tabs { css, wait }
import ./pages {
  advice_shown, draw_riddle_chute, evidence, evidence_at_rest, fast_forward, layout_of, ledger,
  move_to, open_barn, point_at, solved_clues, solved_ledger, solved_riddle, start_riddle,
}
import ./scene/lattice { Lattice }

with test_tabs

test "the keyboard can find the lit totals, and read why another is out" {
  set_time_limit(10m)
  tab = start_riddle(7)
  draw_riddle_chute(tab)
  fast_forward(tab)
  for _ in 0..2 { tab.press("l") }
  expect advice_shown(tab) == "49 is lit, since no remainder rules it out."
  tab.press("n")
  expect advice_shown(tab) == "50 is out. In 4s it would leave 2, but the heap left 1."
  for key in ["shift+j", "shift+l", "shift+n"] { tab.press(key) }
  expect advice_shown(tab).starts_with("20 is out.")

  tab.press("escape")
  expect advice_shown(tab).starts_with("Pick a carton size")
  tab.press("l")
  tab.type("Puzzle", "1")
  expect advice_shown(tab).starts_with("There are at most 70 eggs.")
}

test "whatever the pointer can read on the board, so can the keyboard" {
  set_time_limit(20m)
  tab = start_riddle(7)
  fast_forward(tab)
  (hint, cells) = (advice_shown(tab), Lattice(layout_of(tab).board, 420))
  var rng = random.new(420)
  for total in [1, 420] + List.filled_by(4, _ => 1 + rng.below(420)) {
    point_at(tab, cells.position(F32(total)))
    wait(500ms)
    said = advice_shown(tab)
    expect said.starts_with("{total} is")

    tab.press("up")
    wait(500ms)
    expect advice_shown(tab) == hint
    for _ in 0..total / 10 { tab.press("j") }
    for _ in 0..total % 10 { tab.press("n") }
    expect advice_shown(tab) == said
  }
}

test "a line can be built by the keyboard, and stands still while it's paused" {
  set_time_limit(10m)
  tab = open_barn()
  tab.click("Try a puzzle")
  for key in ["p", "f", "shift+right", "shift+right", "shift+right", "t"] { tab.press(key) }
  wait(8s)
  expect evidence(tab) == ["70 lit"]
  tab.press("p")
  wait(8s)
  expect tab.has_text(css(".clue"), "4s leave")
  tab.press("r")
  expect evidence(tab) == ["70 lit"]
}

test "Shift with an arrow erases while the eraser is chosen, and Undo mends the line" {
  set_time_limit(10m)
  tab = solved_riddle()
  tab.click("Eraser")
  move_to(tab, (2, 1))
  tab.press("shift+right")
  expect evidence(tab) == solved_clues and tab.is_visible("Next puzzle")

  tab.click("Pour again")
  expect evidence_at_rest(tab) == ["105 lit", "4s leave 1"]
  expect advice_shown(tab)
    == "Packer 7 needs the whole heap, and packer 4 left 1 egg over. Drag a second belt out of packer 4, to bring its leftovers."

  tab.click("Undo")
  expect evidence_at_rest(tab) == solved_clues
  expect ledger(tab) == solved_ledger
}
