// What the keyboard can find out about the board.
import random
import test_tabs { BrowserTab, css, wait }
import ./pages
import ./scene/lattice { Lattice }

with test_tabs

fn status(tab: BrowserTab) -> Text { tab.texts(css("p[role=status]")).join("") }

test "the keyboard can find the lit totals, and read why another is out" {
  set_time_limit(10m)
  tab = pages.start_riddle(7)
  pages.draw_riddle_chute(tab)
  pages.fast_forward(tab)
  for _ in 0..2 { tab.press("l") }
  expect status(tab) == "49 is lit, since no remainder rules it out."
  tab.press("n")
  expect status(tab) == "50 is out. In 4s it would leave 2, but the heap left 1."
  for key in ["shift+j", "shift+l", "shift+n"] { tab.press(key) }
  expect status(tab).starts_with("20 is out.")

  tab.press("escape")
  expect status(tab).starts_with("Pick a carton size")
  tab.press("l")
  tab.type("Puzzle", "1")
  expect status(tab).starts_with("There are at most 70 eggs.")
}

test "whatever the pointer can read on the board, so can the keyboard" {
  set_time_limit(20m)
  tab = pages.start_riddle(7)
  pages.fast_forward(tab)
  (hint, cells) = (status(tab), Lattice(pages.layout_of(tab).board, 420))
  var rng = random.new(420)
  for total in [1, 420] + List.filled_by(4, _ => 1 + rng.below(420)) {
    pages.point_at(tab, cells.position(F32(total)))
    wait(500ms)
    said = status(tab)
    expect said.starts_with("{total} is")

    tab.press("up")
    wait(500ms)
    expect status(tab) == hint
    for _ in 0..total / 10 { tab.press("j") }
    for _ in 0..total % 10 { tab.press("n") }
    expect status(tab) == said
  }
}
