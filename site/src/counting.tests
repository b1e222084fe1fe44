// A person works out the count on the page.
import shading { vec2 }
import test_tabs { BrowserTab, TestColor, css, open_tab, wait }
import ./heaps { Heaps }
import ./pages {
  ChosenHeaps, advice_shown, color_at, confetti_falls, count_along, drag, draw_frame,
  draw_riddle_chute, evidence, evidence_at_rest, fast_forward, is_gold, layout_of, ledger, move_to,
  open_barn, open_covered, place, point_at, put_sizes, reply, send, show_steps, solved_advice,
  solved_clues, steps, ticked, use_sizes,
}
import ./scene/lattice { Lattice }

with test_tabs

const switch = "Cover the board"
const field = "Name the count"
const settled = "The remainders settle it. Name the count."

// Sacking is a dull brown, unlike the slate, its gold and its chalk.
fn is_sacking(color: TestColor) -> Bool { 190 > color.r > color.g > color.b > 50 }

fn shows_cloth(tab: BrowserTab) -> Bool {
  draw_frame(tab)
  board = layout_of(tab).board
  (start, end) = (board.top_left + 0.3, board.top_left + board.size - 0.7)
  count_along(tab, start, end, is_sacking) == 20
}

test "another heap is poured along the same floor, and neither stops the hen nor touches Undo"
    with Heaps = ChosenHeaps { title: "The first basket", totals: [53, 29, 63] } {
  set_time_limit(10m)
  tab = open_barn()
  tab.type("Puzzle", "1")
  use_sizes(tab, [8, 9])
  wait(1s)
  tab.click("Another heap")
  expect evidence_at_rest(tab) == ["1 lit", "8s leave 5", "9s leave 2"]

  tab.click("Another heap")
  expect evidence(tab) == ["70 lit"]
  expect evidence_at_rest(tab) == ["1 lit", "8s leave 7", "9s leave 0"]

  // The three steps are the two packers and the hen's line.
  for _ in 0..3 { tab.click("Undo") }
  expect tab.is_disabled("Undo") and tab.is_disabled("Clear the floor")
}

test "the cloth hides the count and holds back the tick, until the switch is turned off"
    with Heaps = ChosenHeaps { title: "The great heap", totals: [86_421] } {
  set_time_limit(20m)
  tab = open_covered(6)
  use_sizes(tab, [11, 14, 25, 27])
  expect evidence_at_rest(tab)
    == ["1 lit", "11s leave 5", "14s leave 13", "25s leave 21", "27s leave 21"]
  lamp = Lattice(layout_of(tab).board, 100_000).position(86_421)
  point_at(tab, lamp)
  expect shows_cloth(tab) and is_sacking(color_at(tab, lamp))
  for key in ["l", "n", "j", "shift+l"] {
    tab.press(key)
    expect advice_shown(tab) == settled
  }

  expect ledger(tab) == ["loose", "boxed", "leftover"]
  expect ticked(tab).is_empty() and not tab.is_visible("Next puzzle")

  // However long the count has waited, it gets its whole celebration.
  wait(10s)
  tab.click(switch)
  expect advice_shown(tab) == "One total is left lit. The heap has exactly 86,421 eggs!"
  expect confetti_falls(tab, 3.25)
  expect not shows_cloth(tab) and color_at(tab, lamp).r > 190
  expect ledger(tab) == ["0 loose", "86,400 boxed", "21 leftover"]
  expect ticked(tab) == ["6. The great heap ✓"] and tab.is_visible("Next puzzle")
}

test "there's one switch for every puzzle and tab, and club night has none" {
  (tab, other) = (open_tab("/"), open_tab("/"))
  for each_tab in [tab, other] { each_tab.type("Puzzle", "3") }
  expect not tab.is_checked(switch)
  tab.click(switch)
  expect other.is_checked(switch)

  tab.reload()
  expect tab.count(css(".counting")) == 0
  tab.press("l")
  expect advice_shown(tab).starts_with("1 is lit")
  for number in 1..=7 {
    tab.type("Puzzle", "{number}")
    tab.press_in("Eraser", "l")
    expect tab.is_checked(switch) and advice_shown(tab).starts_with("There are at most")
  }
}

test "the switch works in a browser that won't save it" {
  tab = open_tab("/")
  tab.type("Puzzle", "3")
  tab.set_storage_full(true)
  tab.click(switch)
  tab.press("l")
  expect tab.is_checked(switch) and advice_shown(tab).starts_with("There are at most")
}

test "the riddle's cloth lifts when its count is named, and not before" {
  set_time_limit(20m)
  tab = open_covered(3)
  use_sizes(tab, [4, 7, 3, 5])
  expect evidence_at_rest(tab) == solved_clues
  tab.press("l")
  expect advice_shown(tab) == settled and not tab.screen().contains("301")
  expect ticked(tab).is_empty() and not tab.is_visible("Next puzzle")
  cells = Lattice(layout_of(tab).board, 420)
  lamp = cells.position(301) - vec2(0, cells.cell.y * 0.36)
  expect shows_cloth(tab) and not is_gold(color_at(tab, lamp))

  for text in ["", "0", "421", "3,01", "30.1"] {
    send(tab, text)
    expect reply(tab) == "Give a whole number from 1 to 420."
  }

  send(tab, " 301 ")
  expect advice_shown(tab) == solved_advice
  expect reply(tab) == "" and not tab.is_visible(field) and tab.is_checked(switch)
  expect confetti_falls(tab, 3.25) and is_gold(color_at(tab, lamp))
  expect ticked(tab) == ["3. The old riddle ★"] and tab.is_visible("Next puzzle")

  tab.reload()
  expect not tab.is_visible(field) and not shows_cloth(tab)
  tab.type("Puzzle", "3")
  expect tab.is_visible(field) and shows_cloth(tab)
  expect ticked(tab) == ["3. The old riddle ★"]
}

test "a count that's named too soon gets a reply, and another heap brings the cloth back" {
  set_time_limit(20m)
  tab = open_covered(3)
  put_sizes(tab, [4, 7])
  place(tab, "Unpacker", 4, 0)
  drag(tab, [(0, 2), (1, 2), (1, 0), (4, 0), (4, 4)])
  draw_riddle_chute(tab)
  expect evidence_at_rest(tab) == ["15 lit", "4s leave 1", "7s leave 0"]
  for total in ["301", "21"] {
    tab.type(field, total)
    tab.click("Send")
    expect reply(tab) == "{total} fits every remainder, but so do 14 other totals."
  }

  send(tab, "29")
  floor = tab.stored(:local, "floor/3")
  move_to(tab, (2, 0))
  for key in ["r", "u", "backspace", "ctrl+z"] { tab.press_in(field, key) }
  wait(1s)
  expect tab.stored(:local, "floor/3") == floor
  expect evidence(tab) == ["15 lit", "4s leave 1", "7s leave 0"]
  expect reply(tab) == "29 is out. In 7s it would leave 1, but the heap left 0."

  place(tab, "Packer of 3", 8, 0)
  place(tab, "Packer of 5", 10, 3)
  tab.click("Lay the belts for me")
  expect reply(tab) == ""
  fast_forward(tab)
  send(tab, "301")
  expect ticked(tab) == ["3. The old riddle ✓"]

  tab.click("Another heap")
  expect tab.value(field) == "" and shows_cloth(tab)
  fast_forward(tab)
  send(tab, "301")
  expect ticked(tab) == ["3. The old riddle ★"] and tab.is_visible("Next puzzle")
}

test "the steps reach the riddle's count, but don't lift the cloth" {
  set_time_limit(10m)
  tab = open_covered(3)
  expect tab.is_disabled("Show a step")
  use_sizes(tab, [4, 7, 3, 5])
  fast_forward(tab)
  show_steps(tab, 4)
  expect tab.is_disabled("Show a step") and advice_shown(tab) == settled
  expect steps(tab) == [
    "4s leave 1: start at 1, and count in 4s.",
    "7s leave 0: from 1, steps of 4 leave 1, 5, 2, 6, 3, 0. So 1 + 5 × 4 = 21. Now count in 28s.",
    "3s leave 1: from 21, steps of 28 leave 0, 1. So 21 + 1 × 28 = 49. Now count in 84s.",
    "5s leave 1: from 49, steps of 84 leave 4, 3, 2, 1. So 49 + 3 × 84 = 301. Now count in 420s.",
  ]

  send(tab, "301")
  expect ticked(tab) == ["3. The old riddle ✓"] and steps(tab).size == 4
}

test "a count from sizes that share a factor lifts the cloth, and solves nothing" {
  set_time_limit(10m)
  tab = open_covered(3)
  use_sizes(tab, [7, 4, 6, 5])
  fast_forward(tab)
  expect advice_shown(tab) == settled
  send(tab, "301")
  expect advice_shown(tab)
    == "The heap has exactly 301 eggs, but 4 and 6 share the factor 2. Swap one of them to solve the puzzle."
  expect ticked(tab).is_empty() and not tab.is_visible("Next puzzle")
  show_steps(tab, 3)
  expect steps(tab)[0] == "7s leave 0: start at 7, and count in 7s."
  expect steps(tab)[2]
    == "6s leave 1: from 21, steps of 28 leave 3, 1. So 21 + 1 × 28 = 49. Now count in 84s."

  place(tab, "Packer of 3", 8, 0)
  expect steps(tab).is_empty() and not tab.is_visible(field)
  fast_forward(tab)
  expect steps(tab).is_empty() and ticked(tab) == ["3. The old riddle ✓"]
}

test "two heaps with the same clues get the same replies and the same working"
    with Heaps = ChosenHeaps { title: "The county fair", totals: [20_000, 1_982] } {
  set_time_limit(10m)
  tab = open_covered(5)
  use_sizes(tab, [11, 13, 14, 18])
  var screens = List<Text>()
  for heap in 0..2 {
    if heap == 1 { tab.click("Another heap") }
    expect evidence_at_rest(tab)[0] == "2 lit"
    expect advice_shown(tab)
      == "14 and 18 share the factor 2, so the same leftovers come round every 18,018 eggs. Swap one of them."
    send(tab, "20,000")
    expect reply(tab) == "20,000 fits every remainder, but so does 1 other total."
    send(tab, "1982")
    expect reply(tab) == "1,982 fits every remainder, but so does 1 other total."
    show_steps(tab, 4)
    expect steps(tab)[3]
      == "18s leave 2: from 1,982, steps of 2,002 leave 2. So 1,982 + 0 × 2,002 = 1,982. Now count in 18,018s."
    screens.push(tab.screen())
  }

  expect screens[0] == screens[1]
}
