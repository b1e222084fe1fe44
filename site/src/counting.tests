// A person works out the count on the page.
import json
import shading { vec2 }
import test_tabs { BoundingBox, BrowserTab, TestColor, becomes_true, css, open_tab, wait }
import ./heaps { Heaps }
import ./pages {
  ChosenHeaps, advice_shown, color_at, confetti_falls, count_along, drag, draw_frame,
  draw_riddle_chute, encloses, evidence, evidence_at_rest, evidence_words, fast_forward, floor_box,
  is_gold, layout_of, ledger, move_to, open_barn, open_covered, place, point_at, put_sizes, reply,
  send, show_steps, solved_advice, solved_clues, steps, ticked, use_sizes,
}
import ./plan
import ./puzzles { puzzles }
import ./scene/lattice { Lattice }

with test_tabs

const switch = "Cover the board"
const field = "Name the count"
const settled = "The remainders settle it. Name the count."

// Sacking is a dull brown, unlike the slate, its gold and its chalk.
fn is_sacking(color: TestColor) -> Bool { 190 > color.r > color.g > color.b > 50 }

fn shows_cloth(tab: BrowserTab) -> Bool {
  draw_frame(tab)
  board = layout_of(tab).board
  (start, end) = (board.top_left + 0.3, board.top_left + board.size - 0.7)
  count_along(tab, start, end, is_sacking) == 20
}

test "another heap is poured along the same floor, and neither stops the hen nor touches Undo"
    with Heaps = ChosenHeaps { title: "The first basket", totals: [53, 29, 63] } {
  set_time_limit(10m)
  tab = open_barn()
  tab.type("Puzzle", "1")
  use_sizes(tab, [8, 9])
  wait(1s)
  tab.click("Another heap")
  expect evidence_at_rest(tab) == ["1 lit", "8s leave 5", "9s leave 2"]

  tab.click("Another heap")
  expect evidence(tab) == ["70 lit"]
  expect evidence_at_rest(tab) == ["1 lit", "8s leave 7", "9s leave 0"]

  // The three steps are the two packers and the hen's line.
  for _ in 0..3 { tab.click("Undo") }
  expect tab.is_disabled("Undo") and tab.is_disabled("Clear the floor")
}

test "the cloth hides the count and holds back the tick, until the switch is turned off"
    with Heaps = ChosenHeaps { title: "The great heap", totals: [86_421] } {
  set_time_limit(20m)
  tab = open_covered(6)
  use_sizes(tab, [11, 14, 25, 27])
  expect evidence_at_rest(tab)
    == ["1 lit", "11s leave 5", "14s leave 13", "25s leave 21", "27s leave 21"]
  lamp = Lattice(layout_of(tab).board, 100_000).position(86_421)
  point_at(tab, lamp)
  expect shows_cloth(tab) and is_sacking(color_at(tab, lamp))
  for key in ["l", "n", "j", "shift+l"] {
    tab.press(key)
    expect advice_shown(tab) == settled
  }

  expect ledger(tab) == ["loose", "boxed", "leftover"]
  expect ticked(tab).is_empty() and not tab.is_visible("Next puzzle")

  // However long the count has waited, it gets its whole celebration.
  wait(10s)
  tab.click(switch)
  expect advice_shown(tab) == "One total is left lit. The heap has exactly 86,421 eggs!"
  expect confetti_falls(tab, 3.25)
  expect not shows_cloth(tab) and color_at(tab, lamp).r > 190
  expect ledger(tab) == ["0 loose", "86,400 boxed", "21 leftover"]
  expect ticked(tab) == ["6. The great heap ✓"] and tab.is_visible("Next puzzle")
}

test "there's one switch for every puzzle and tab, and club night has none" {
  (tab, other) = (open_tab("/"), open_tab("/"))
  for each_tab in [tab, other] { each_tab.type("Puzzle", "3") }
  expect not tab.is_checked(switch)
  tab.click(switch)
  expect other.is_checked(switch)

  tab.reload()
  expect tab.count(css(".counting")) == 0
  tab.press("l")
  expect advice_shown(tab).starts_with("1 is lit")
  for number in 1..=7 {
    tab.type("Puzzle", "{number}")
    tab.press_in("Eraser", "l")
    expect tab.is_checked(switch) and advice_shown(tab).starts_with("There are at most")
  }
}

test "the switch works in a browser that won't save it" {
  tab = open_tab("/")
  tab.type("Puzzle", "3")
  tab.set_storage_full(true)
  tab.click(switch)
  tab.press("l")
  expect tab.is_checked(switch) and advice_shown(tab).starts_with("There are at most")
}

test "the riddle's cloth lifts when its count is named, and not before" {
  set_time_limit(20m)
  tab = open_covered(3)
  use_sizes(tab, [4, 7, 3, 5])
  expect evidence_at_rest(tab) == solved_clues
  tab.press("l")
  expect advice_shown(tab) == settled and not tab.screen().contains("301")
  expect ticked(tab).is_empty() and not tab.is_visible("Next puzzle")
  cells = Lattice(layout_of(tab).board, 420)
  lamp = cells.position(301) - vec2(0, cells.cell.y * 0.36)
  expect shows_cloth(tab) and not is_gold(color_at(tab, lamp))

  for text in ["", "0", "421", "3,01", "30.1"] {
    send(tab, text)
    expect reply(tab) == "Give a whole number from 1 to 420."
  }

  send(tab, " 301 ")
  expect advice_shown(tab) == solved_advice
  expect reply(tab) == "" and not tab.is_visible(field) and tab.is_checked(switch)
  expect confetti_falls(tab, 3.25) and is_gold(color_at(tab, lamp))
  expect ticked(tab) == ["3. The old riddle ★"] and tab.is_visible("Next puzzle")

  tab.reload()
  expect not tab.is_visible(field) and not shows_cloth(tab)
  tab.type("Puzzle", "3")
  expect tab.is_visible(field) and shows_cloth(tab)
  expect ticked(tab) == ["3. The old riddle ★"]
}

test "a count that's named too soon gets a reply, and another heap brings the cloth back" {
  set_time_limit(20m)
  tab = open_covered(3)
  put_sizes(tab, [4, 7])
  place(tab, "Unpacker", 4, 0)
  drag(tab, [(0, 2), (1, 2), (1, 0), (4, 0), (4, 4)])
  draw_riddle_chute(tab)
  expect evidence_at_rest(tab) == ["15 lit", "4s leave 1", "7s leave 0"]
  for total in ["301", "21"] {
    tab.type(field, total)
    tab.click("Send")
    expect reply(tab) == "{total} fits every remainder, but so do 14 other totals."
  }

  send(tab, "29")
  floor = tab.stored(:local, "floor/3")
  move_to(tab, (2, 0))
  for key in ["r", "u", "backspace", "ctrl+z"] { tab.press_in(field, key) }
  wait(1s)
  expect tab.stored(:local, "floor/3") == floor
  expect evidence(tab) == ["15 lit", "4s leave 1", "7s leave 0"]
  expect reply(tab) == "29 is out. In 7s it would leave 1, but the heap left 0."

  place(tab, "Packer of 3", 8, 0)
  place(tab, "Packer of 5", 10, 3)
  tab.click("Lay the belts for me")
  expect reply(tab) == ""
  fast_forward(tab)
  send(tab, "301")
  expect ticked(tab) == ["3. The old riddle ✓"]

  tab.click("Another heap")
  expect tab.value(field) == "" and shows_cloth(tab)
  fast_forward(tab)
  send(tab, "301")
  expect ticked(tab) == ["3. The old riddle ★"] and tab.is_visible("Next puzzle")
}

test "the steps reach the riddle's count, but don't lift the cloth" {
  set_time_limit(10m)
  tab = open_covered(3)
  expect tab.is_disabled("Show a step")
  use_sizes(tab, [4, 7, 3, 5])
  fast_forward(tab)
  show_steps(tab, 4)
  expect tab.is_disabled("Show a step") and advice_shown(tab) == settled
  expect steps(tab) == [
    "4s leave 1: start at 1, and count in 4s.",
    "7s leave 0: from 1, steps of 4 leave 1, 5, 2, 6, 3, 0. So 1 + 5 × 4 = 21. Now count in 28s.",
    "3s leave 1: from 21, steps of 28 leave 0, 1. So 21 + 1 × 28 = 49. Now count in 84s.",
    "5s leave 1: from 49, steps of 84 leave 4, 3, 2, 1. So 49 + 3 × 84 = 301. Now count in 420s.",
  ]

  send(tab, "301")
  expect ticked(tab) == ["3. The old riddle ✓"] and steps(tab).size == 4
}

test "a count from sizes that share a factor lifts the cloth, and solves nothing" {
  set_time_limit(10m)
  tab = open_covered(3)
  use_sizes(tab, [7, 4, 6, 5])
  fast_forward(tab)
  expect advice_shown(tab) == settled
  send(tab, "301")
  expect advice_shown(tab)
    == "The heap has exactly 301 eggs, but 4 and 6 share the factor 2. Swap one of them to solve the puzzle."
  expect ticked(tab).is_empty() and not tab.is_visible("Next puzzle")
  show_steps(tab, 3)
  expect steps(tab)[0] == "7s leave 0: start at 7, and count in 7s."
  expect steps(tab)[2]
    == "6s leave 1: from 21, steps of 28 leave 3, 1. So 21 + 1 × 28 = 49. Now count in 84s."

  place(tab, "Packer of 3", 8, 0)
  expect steps(tab).is_empty() and not tab.is_visible(field)
  fast_forward(tab)
  expect steps(tab).is_empty() and ticked(tab) == ["3. The old riddle ✓"]
}

test "two heaps with the same clues get the same replies and the same working"
    with Heaps = ChosenHeaps { title: "The county fair", totals: [20_000, 1_982] } {
  set_time_limit(10m)
  tab = open_covered(5)
  use_sizes(tab, [11, 13, 14, 18])
  var screens = List<Text>()
  for heap in 0..2 {
    if heap == 1 { tab.click("Another heap") }
    expect evidence_at_rest(tab)[0] == "2 lit"
    expect advice_shown(tab)
      == "14 and 18 share the factor 2, so the same leftovers come round every 18,018 eggs. Swap one of them."
    send(tab, "20,000")
    expect reply(tab) == "20,000 fits every remainder, but so does 1 other total."
    send(tab, "1982")
    expect reply(tab) == "1,982 fits every remainder, but so does 1 other total."
    show_steps(tab, 4)
    expect steps(tab)[3]
      == "18s leave 2: from 1,982, steps of 2,002 leave 2. So 1,982 + 0 × 2,002 = 1,982. Now count in 18,018s."
    screens.push(tab.screen())
  }

  expect screens[0] == screens[1]
}

test "the great heap's working can all be read beside the floor, on a phone and on a desk"
    with Heaps = ChosenHeaps { title: "The great heap", totals: [86_421] } {
  set_time_limit(20m)

  // A touch screen gets larger controls.
  tab = open_covered(6, has_touch_screen: each(false, true))
  use_sizes(tab, [11, 14, 25, 27])
  fast_forward(tab)
  before = floor_box(tab)
  send(tab, "82571")
  show_steps(tab, 4)
  expect floor_box(tab) == before
  expect steps(tab)[3]
    == "27s leave 21: from 1,721, steps of 3,850 leave 20, 9, 25, 14, 3, 19, 8, 24, 13, 2, 18, 7, 23, 12, 1, 17, 6, 22, 11, 0, 16, 5, 21. So 1,721 + 22 × 3,850 = 86,421. Now count in 103,950s."

  for (width, height) in [(390, 780), (1280, 800)] {
    tab.resize(width, height)
    wait(500ms)
    window = BoundingBox { x: 0, y: 0, width: F64(width), height: F64(height) }
    (slate, tag) = (tab.bounding_box(css(".working")), tab.bounding_box(css(".name-tag")))
    expect tab.bounding_boxes(css(".step")).all(line => encloses(slate, line))
    expect tab.bounding_boxes(css(".working, .name-tag, .counting > *"))
      .all(box => encloses(window, box) and not box.overlaps(floor_box(tab)))
    expect encloses(window, floor_box(tab)) and not slate.overlaps(tag)
  }

  for _ in 0..2 {
    expect reply(tab) == "82,571 is out. In 27s it would leave 5, but the heap left 21."
    tab.click(switch)
  }
}

test "a glimpse of the board or a step costs that heap its star, and a star stays"
    with Heaps = ChosenHeaps { title: "The first basket", totals: [53, 29, 63, 40] } {
  set_time_limit(20m)
  tab = open_barn()
  tab.type("Puzzle", "1")
  use_sizes(tab, [8, 9])
  expect becomes_true(30s, () => tab.texts(css(".clue")) == ["8s leave 5"])
  tab.click(switch)
  tab.click("Pour again")
  fast_forward(tab)
  send(tab, "53")
  expect ticked(tab) == ["1. The first basket ✓"]

  tab.click("Another heap")
  fast_forward(tab)
  show_steps(tab, 1)
  expect steps(tab) == ["8s leave 5: start at 5, and count in 8s."]
  tab.click("Pour again")
  expect steps(tab).is_empty()
  fast_forward(tab)
  send(tab, "29")
  expect tab.is_visible("Next puzzle") and ticked(tab) == ["1. The first basket ✓"]

  tab.click("Another heap")
  fast_forward(tab)
  send(tab, "63")
  expect ticked(tab) == ["1. The first basket ★"]

  tab.click(switch)
  tab.click("Another heap")
  fast_forward(tab)
  expect tab.is_visible("Next puzzle") and ticked(tab) == ["1. The first basket ★"]
}

test "what was saved before there were stars is still there, and the switch is off" {
  tab = test_tabs.open_blank_tab()
  tab.store(:local, "solved", `{"numbers":[1,3]}`)
  floor = plan.built_floor(puzzles[2].plan, [4, 7, 3, 5])
  tab.store(:local, "floor/3", json.encode(floor))
  tab.visit("/")
  controls = [switch, field, "Show a step", "Another heap"]
  expect not controls.any(control => tab.is_visible(control))

  tab.type("Puzzle", "3")
  expect ticked(tab) == ["1. The first basket ✓", "3. The old riddle ✓"]
  expect advice_shown(tab) == "The heap is ready to pour."
  expect not tab.is_checked(switch) and not tab.is_visible(field)
  tab.click(switch)
  expect controls.all(control => tab.is_visible(control))

  // A tab of the old page saves just its ticks.
  tab.store(:local, "starred", `{"numbers":[3]}`)
  tab.store(:local, "solved", `{"numbers":[1,3,2]}`)
  expect ticked(tab) == ["1. The first basket ✓", "2. Market day ✓", "3. The old riddle ★"]
}

test "a phone has room for all five clues"
    with Heaps = ChosenHeaps { title: "Only small cartons", totals: [98_669] } {
  set_time_limit(20m)
  tab = open_covered(7, has_touch_screen: true)
  use_sizes(tab, [7, 8, 11, 13, 15])
  tab.resize(390, 780)
  canvas = tab.bounding_box(css("canvas"))
  fast_forward(tab)
  expect evidence(tab)[3..] == ["11s leave 10", "13s leave 12", "15s leave 14"]
  expect not tab.overflows_horizontally(css("html, .evidence"))
  expect tab.bounding_box(css("canvas")) == canvas
}

test "a tablet and a phone on its side show all five clues, and the floor stays where it was"
    with Heaps = ChosenHeaps { title: "Only small cartons", totals: [98_669] } {
  set_time_limit(20m)
  tab = open_covered(7, has_touch_screen: each(true, false))

  // After the three devices come the narrowest window of each layout, and a large tablet.
  windows = [
    (768, 1024), (1024, 768), (844, 390), (761, 900), (1001, 700), (1341, 800), (1366, 1024),
  ]
  var floors = List<BoundingBox>()
  for (width, height) in windows {
    tab.resize(width, height)
    floors.push(floor_box(tab))
  }

  use_sizes(tab, [7, 8, 11, 13, 15])
  expect evidence_at_rest(tab)
    == ["1 lit", "7s leave 4", "8s leave 5", "11s leave 10", "13s leave 12", "15s leave 14"]
  for index, (width, height) in windows {
    tab.resize(width, height)
    window = BoundingBox { x: 0, y: 0, width: F64(width), height: F64(height) }
    bar = tab.bounding_box(css(".evidence"))
    shown = tab.bounding_boxes(evidence_words()).count(box => encloses(bar, box))
    expect (width, shown, floor_box(tab)) == (width, 6, floors[index])
    expect encloses(window, bar) and encloses(window, floor_box(tab))
  }
}

test "on a phone on its side, the clues stay in view when the page is scrolled to the shelf"
    with Heaps = ChosenHeaps { title: "Only small cartons", totals: [98_669] } {
  set_time_limit(20m)
  tab = open_covered(7, has_touch_screen: true)
  tab.resize(844, 390)
  use_sizes(tab, [7, 8, 11, 13, 15])
  expect evidence_at_rest(tab).size == 6
  tab.click("Eraser")
  window = BoundingBox { x: 0, y: 0, width: 844, height: 390 }
  expect tab.bounding_box(css("h1")).y < 0
  expect tab.bounding_boxes(evidence_words()).all(box => encloses(window, box))
  expect not tab.bounding_box(css(".top-bar")).overlaps(floor_box(tab))
}
