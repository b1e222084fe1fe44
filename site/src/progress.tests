// What solves a puzzle.
import test_tabs { css }
import ./pages { advice_shown, evidence_at_rest, fast_forward, place, put_sizes, ticked }

const fours_and_sixes = "The heap has exactly 301 eggs, but 4 and 6 share the factor 2. Swap one of them to solve the puzzle."

test "sizes that share a factor count the riddle's heap, but don't solve it" with test_tabs {
  set_time_limit(20m)
  tab = pages.open_riddle()
  put_sizes(tab, [4, 7, 6, 5])
  tab.click("Lay the belts for me")
  expect evidence_at_rest(tab) == ["1 lit", "4s leave 1", "7s leave 0", "6s leave 1", "5s leave 1"]
  expect ticked(tab).is_empty() and not tab.is_visible("Next puzzle")
  expect advice_shown(tab) == fours_and_sixes
  expect tab.texts(css(".legend span")) == ["0 loose", "300 boxed", "1 leftover"]

  place(tab, "Packer of 3", 8, 0)
  fast_forward(tab)
  expect advice_shown(tab) == "One total is left lit. The heap has exactly 301 eggs!"
  expect ticked(tab) == ["3. The old riddle ✓"] and tab.is_visible("Next puzzle")

  place(tab, "Packer of 6", 8, 0)
  fast_forward(tab)
  expect advice_shown(tab) == fours_and_sixes
  expect ticked(tab) == ["3. The old riddle ✓"] and not tab.is_visible("Next puzzle")
}
