// A person works out the count on the page.
import shading { vec2 }
import test_tabs { BrowserTab, TestColor, css, open_tab, wait }
import ./heaps { Heaps }
import ./pages {
  ChosenHeaps, advice_shown, color_at, draw_frame, evidence, evidence_at_rest, fast_forward,
  is_gold, layout_of, open_barn, ticked, use_sizes,
}
import ./scene/lattice { Lattice }

with test_tabs

const switch = "Cover the board"
const field = "Name the count"
const settled = "The remainders settle it. Name the count."

fn open_covered(number: Int) -> BrowserTab {
  tab = open_barn()
  tab.type("Puzzle", "{number}")
  tab.click(switch)
  tab
}

fn send(tab: BrowserTab, text: Str) {
  tab.type(field, text)
  tab.press_in(field, "enter")
}

fn reply(tab: BrowserTab) -> Text { tab.texts(css(".reply")).join("") }

// Sacking is a dull brown, unlike the slate, its gold and its chalk.
fn is_sacking(color: TestColor) -> Bool { 190 > color.r > color.g > color.b > 50 }

fn shows_cloth(tab: BrowserTab) -> Bool {
  draw_frame(tab)
  board = layout_of(tab).board
  (start, end) = (board.top_left + 0.3, board.top_left + board.size - 0.7)
  pages.count_along(tab, start, end, is_sacking) == 20
}

test "another heap is poured along the same floor, and neither stops the hen nor touches Undo"
    with Heaps = ChosenHeaps { title: "The first basket", totals: [53, 29, 63] } {
  set_time_limit(10m)
  tab = open_barn()
  tab.type("Puzzle", "1")
  use_sizes(tab, [8, 9])
  wait(1s)
  tab.click("Another heap")
  expect evidence_at_rest(tab) == ["1 lit", "8s leave 5", "9s leave 2"]

  tab.click("Another heap")
  expect evidence(tab) == ["70 lit"]
  expect evidence_at_rest(tab) == ["1 lit", "8s leave 7", "9s leave 0"]

  // The three steps are the two packers and the hen's line.
  for _ in 0..3 { tab.click("Undo") }
  expect tab.is_disabled("Undo") and tab.is_disabled("Clear the floor")
}

test "the cloth hides the count and holds back the tick, until the switch is turned off"
    with Heaps = ChosenHeaps { title: "The great heap", totals: [86_421] } {
  set_time_limit(20m)
  tab = open_covered(6)
  use_sizes(tab, [11, 14, 25, 27])
  expect evidence_at_rest(tab)
    == ["1 lit", "11s leave 5", "14s leave 13", "25s leave 21", "27s leave 21"]
  lamp = Lattice(layout_of(tab).board, 100_000).position(86_421)
  pages.point_at(tab, lamp)
  expect shows_cloth(tab) and is_sacking(color_at(tab, lamp))
  for key in ["l", "n", "j", "shift+l"] {
    tab.press(key)
    expect advice_shown(tab) == settled
  }

  expect tab.texts(css(".legend span")) == ["loose", "boxed", "leftover"]
  expect ticked(tab).is_empty() and not tab.is_visible("Next puzzle")

  // However long the count has waited, it gets its whole celebration.
  wait(10s)
  tab.click(switch)
  expect advice_shown(tab) == "One total is left lit. The heap has exactly 86,421 eggs!"
  expect pages.confetti_falls(tab, 3.25)
  expect not shows_cloth(tab) and color_at(tab, lamp).r > 190
  expect tab.texts(css(".legend span")) == ["0 loose", "86,400 boxed", "21 leftover"]
  expect ticked(tab) == ["6. The great heap ✓"] and tab.is_visible("Next puzzle")
}

test "there's one switch for every puzzle and tab, and club night has none" {
  (tab, other) = (open_tab("/"), open_tab("/"))
  for each_tab in [tab, other] { each_tab.type("Puzzle", "3") }
  expect not tab.is_checked(switch)
  tab.click(switch)
  expect other.is_checked(switch)

  tab.reload()
  expect tab.count(css(".counting")) == 0
  tab.press("l")
  expect advice_shown(tab).starts_with("1 is lit")
  for number in 1..=7 {
    tab.type("Puzzle", "{number}")
    tab.press_in("Eraser", "l")
    expect tab.is_checked(switch) and advice_shown(tab).starts_with("There are at most")
  }
}

test "the switch works in a browser that won't save it" {
  tab = open_tab("/")
  tab.type("Puzzle", "3")
  tab.set_storage_full(true)
  tab.click(switch)
  tab.press("l")
  expect tab.is_checked(switch) and advice_shown(tab).starts_with("There are at most")
}

test "the riddle's cloth lifts when its count is named, and not before" {
  set_time_limit(20m)
  tab = open_covered(3)
  use_sizes(tab, [4, 7, 3, 5])
  expect evidence_at_rest(tab) == ["1 lit", "4s leave 1", "7s leave 0", "3s leave 1", "5s leave 1"]
  tab.press("l")
  expect advice_shown(tab) == settled and not tab.screen().contains("301")
  expect ticked(tab).is_empty() and not tab.is_visible("Next puzzle")
  cells = Lattice(layout_of(tab).board, 420)
  lamp = cells.position(301) - vec2(0, cells.cell.y * 0.36)
  expect shows_cloth(tab) and not is_gold(color_at(tab, lamp))

  for text in ["", "0", "421", "3,01", "30.1"] {
    send(tab, text)
    expect reply(tab) == "Give a whole number from 1 to 420."
  }

  send(tab, " 301 ")
  expect advice_shown(tab) == "One total is left lit. The heap has exactly 301 eggs!"
  expect reply(tab) == "" and not tab.is_visible(field) and tab.is_checked(switch)
  expect pages.confetti_falls(tab, 3.25) and is_gold(color_at(tab, lamp))
  expect ticked(tab) == ["3. The old riddle ✓"] and tab.is_visible("Next puzzle")

  tab.reload()
  expect not tab.is_visible(field) and not shows_cloth(tab)
  tab.type("Puzzle", "3")
  expect tab.is_visible(field) and shows_cloth(tab)
  expect ticked(tab) == ["3. The old riddle ✓"]
}

test "a count that's named too soon gets a reply, and another heap brings the cloth back" {
  set_time_limit(20m)
  tab = open_covered(3)
  pages.put_sizes(tab, [4, 7])
  pages.place(tab, "Unpacker", 4, 0)
  pages.drag(tab, [(0, 2), (1, 2), (1, 0), (4, 0), (4, 4)])
  pages.draw_riddle_chute(tab)
  expect evidence_at_rest(tab) == ["15 lit", "4s leave 1", "7s leave 0"]
  for total in ["301", "21"] {
    tab.type(field, total)
    tab.click("Send")
    expect reply(tab) == "{total} fits every remainder, but so do 14 other totals."
  }

  send(tab, "29")
  floor = tab.stored(:local, "floor/3")
  pages.point_at(tab, vec2(2.5, 0.5))
  for key in ["r", "u", "backspace", "ctrl+z"] { tab.press_in(field, key) }
  wait(1s)
  expect tab.stored(:local, "floor/3") == floor
  expect evidence(tab) == ["15 lit", "4s leave 1", "7s leave 0"]
  expect reply(tab) == "29 is out. In 7s it would leave 1, but the heap left 0."

  pages.place(tab, "Packer of 3", 8, 0)
  pages.place(tab, "Packer of 5", 10, 3)
  tab.click("Lay the belts for me")
  expect reply(tab) == ""
  fast_forward(tab)
  send(tab, "301")
  expect ticked(tab) == ["3. The old riddle ✓"]

  tab.click("Another heap")
  expect tab.value(field) == "" and shows_cloth(tab)
  fast_forward(tab)
  send(tab, "301")
  expect ticked(tab) == ["3. The old riddle ✓"] and tab.is_visible("Next puzzle")
}
