// What the keyboard can find out about the board.
import random
import test_tabs { BrowserTab, css, wait }
import ./pages
import ./scene/lattice { Lattice }

with test_tabs

fn status(tab: BrowserTab) -> Text { tab.texts(css("p[role=status]")).join("") }

test "the keyboard can find the lit totals, and read why another is out" {
  set_time_limit(10m)
  tab = pages.start_riddle(7)
  pages.draw_riddle_chute(tab)
  pages.fast_forward(tab)
  for _ in 0..2 { tab.press("l") }
  expect status(tab) == "49 is lit, since no remainder rules it out."
  tab.press("n")
  expect status(tab) == "50 is out. In 4s it would leave 2, but the heap left 1."
  for key in ["shift+j", "shift+l", "shift+n"] { tab.press(key) }
  expect status(tab).starts_with("20 is out.")

  tab.press("escape")
  expect status(tab).starts_with("Pick a carton size")
  tab.press("l")
  tab.type("Puzzle", "1")
  expect status(tab).starts_with("There are at most 70 eggs.")
}

test "whatever the pointer can read on the board, so can the keyboard" {
  set_time_limit(20m)
  tab = pages.start_riddle(7)
  pages.fast_forward(tab)
  (hint, cells) = (status(tab), Lattice(pages.layout_of(tab).board, 420))
  var rng = random.new(420)
  for total in [1, 420] + List.filled_by(4, _ => 1 + rng.below(420)) {
    pages.point_at(tab, cells.position(F32(total)))
    wait(500ms)
    said = status(tab)
    expect said.starts_with("{total} is")

    tab.press("up")
    wait(500ms)
    expect status(tab) == hint
    for _ in 0..total / 10 { tab.press("j") }
    for _ in 0..total % 10 { tab.press("n") }
    expect status(tab) == said
  }
}

test "Shift with an arrow erases while the eraser is chosen, and Undo mends the line" {
  set_time_limit(10m)
  solved: List<Text> = ["1 lit", "4s leave 1", "7s leave 0", "3s leave 1", "5s leave 1"]
  tab = pages.open_riddle()
  pages.use_sizes(tab, [4, 7, 3, 5])
  pages.fast_forward(tab)
  tab.click("Eraser")
  pages.move_to(tab, (2, 1))
  tab.press("shift+right")
  expect pages.evidence(tab) == solved and tab.is_visible("Next puzzle")

  tab.click("Pour again")
  expect pages.evidence_at_rest(tab) == ["105 lit", "4s leave 1"]
  expect status(tab)
    == "Packer 7 needs the whole heap, and packer 4 left 1 egg over. Drag a second belt out of packer 4, to bring its leftovers."

  tab.click("Undo")
  expect pages.evidence_at_rest(tab) == solved
  expect tab.texts(css(".legend span")) == ["0 loose", "300 boxed", "1 leftover"]
}
