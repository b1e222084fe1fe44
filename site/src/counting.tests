// A person works out the count on the page.
import test_tabs { BrowserTab, css, open_tab, wait }
import ./heaps { Heaps }
import ./pages { ChosenHeaps, advice_shown, evidence, evidence_at_rest, open_barn, use_sizes }

with test_tabs

test "another heap is poured along the same floor, and neither stops the hen nor touches Undo"
    with Heaps = ChosenHeaps { title: "The first basket", totals: [53, 29, 63] } {
  set_time_limit(10m)
  tab = open_barn()
  tab.type("Puzzle", "1")
  use_sizes(tab, [8, 9])
  wait(1s)
  tab.click("Another heap")
  expect evidence_at_rest(tab) == ["1 lit", "8s leave 5", "9s leave 2"]

  tab.click("Another heap")
  expect evidence(tab) == ["70 lit"]
  expect evidence_at_rest(tab) == ["1 lit", "8s leave 7", "9s leave 0"]

  // The three steps are the two packers and the hen's line.
  for _ in 0..3 { tab.click("Undo") }
  expect tab.is_disabled("Undo") and tab.is_disabled("Clear the floor")
}
