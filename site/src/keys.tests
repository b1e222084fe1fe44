// What the keyboard can find out about the board.
import test_tabs { BrowserTab, css, wait }
import ./pages

with test_tabs

fn status(tab: BrowserTab) -> Text { tab.texts(css("p[role=status]")).join("") }

test "the keyboard can find the lit totals, and read why another is out" {
  set_time_limit(10m)
  tab = pages.start_riddle(7)
  pages.draw_riddle_chute(tab)
  pages.fast_forward(tab)
  for _ in 0..2 { tab.press("l") }
  expect status(tab) == "49 is lit, since no remainder rules it out."
  tab.press("n")
  expect status(tab) == "50 is out. In 4s it would leave 2, but the heap left 1."
}
