// A person works out the count on the page.
import test_tabs { BrowserTab, TestColor, css, open_tab, wait }
import ./heaps { Heaps }
import ./pages {
  ChosenHeaps, advice_shown, color_at, draw_frame, evidence, evidence_at_rest, fast_forward,
  layout_of, open_barn, ticked, use_sizes,
}
import ./scene/lattice { Lattice }

with test_tabs

const switch = "Cover the board"
const settled = "The remainders settle it. Name the count."

fn open_covered(number: Int) -> BrowserTab {
  tab = open_barn()
  tab.type("Puzzle", "{number}")
  tab.click(switch)
  tab
}

// Sacking is a dull brown, unlike the slate, its gold and its chalk.
fn is_sacking(color: TestColor) -> Bool { 190 > color.r > color.g > color.b > 50 }

fn shows_cloth(tab: BrowserTab) -> Bool {
  draw_frame(tab)
  board = layout_of(tab).board
  (start, end) = (board.top_left + 0.3, board.top_left + board.size - 0.7)
  pages.count_along(tab, start, end, is_sacking) == 20
}

test "another heap is poured along the same floor, and neither stops the hen nor touches Undo"
    with Heaps = ChosenHeaps { title: "The first basket", totals: [53, 29, 63] } {
  set_time_limit(10m)
  tab = open_barn()
  tab.type("Puzzle", "1")
  use_sizes(tab, [8, 9])
  wait(1s)
  tab.click("Another heap")
  expect evidence_at_rest(tab) == ["1 lit", "8s leave 5", "9s leave 2"]

  tab.click("Another heap")
  expect evidence(tab) == ["70 lit"]
  expect evidence_at_rest(tab) == ["1 lit", "8s leave 7", "9s leave 0"]

  // The three steps are the two packers and the hen's line.
  for _ in 0..3 { tab.click("Undo") }
  expect tab.is_disabled("Undo") and tab.is_disabled("Clear the floor")
}

test "the cloth hides the count and holds back the tick, until the switch is turned off"
    with Heaps = ChosenHeaps { title: "The great heap", totals: [86_421] } {
  set_time_limit(20m)
  tab = open_covered(6)
  use_sizes(tab, [11, 14, 25, 27])
  expect evidence_at_rest(tab)
    == ["1 lit", "11s leave 5", "14s leave 13", "25s leave 21", "27s leave 21"]
  lamp = Lattice(layout_of(tab).board, 100_000).position(86_421)
  pages.point_at(tab, lamp)
  expect shows_cloth(tab) and is_sacking(color_at(tab, lamp))
  for key in ["l", "n", "j", "shift+l"] {
    tab.press(key)
    expect advice_shown(tab) == settled
  }

  expect tab.texts(css(".legend span")) == ["loose", "boxed", "leftover"]
  expect ticked(tab).is_empty() and not tab.is_visible("Next puzzle")

  // However long the count has waited, it gets its whole celebration.
  wait(10s)
  tab.click(switch)
  expect advice_shown(tab) == "One total is left lit. The heap has exactly 86,421 eggs!"
  expect pages.confetti_falls(tab, 3.25)
  expect not shows_cloth(tab) and color_at(tab, lamp).r > 190
  expect tab.texts(css(".legend span")) == ["0 loose", "86,400 boxed", "21 leftover"]
  expect ticked(tab) == ["6. The great heap ✓"] and tab.is_visible("Next puzzle")
}

test "there's one switch for every puzzle and tab, and club night has none" {
  (tab, other) = (open_tab("/"), open_tab("/"))
  for each_tab in [tab, other] { each_tab.type("Puzzle", "3") }
  expect not tab.is_checked(switch)
  tab.click(switch)
  expect other.is_checked(switch)

  tab.reload()
  expect tab.count(css(".counting")) == 0
  tab.press("l")
  expect advice_shown(tab).starts_with("1 is lit")
  for number in 1..=7 {
    tab.type("Puzzle", "{number}")
    tab.press_in("Eraser", "l")
    expect tab.is_checked(switch) and advice_shown(tab).starts_with("There are at most")
  }
}

test "the switch works in a browser that won't save it" {
  tab = open_tab("/")
  tab.type("Puzzle", "3")
  tab.set_storage_full(true)
  tab.click(switch)
  tab.press("l")
  expect tab.is_checked(switch) and advice_shown(tab).starts_with("There are at most")
}
