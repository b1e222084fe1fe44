// Nothing is cut off or covered, in any window from 320 pixels wide up, and the floor doesn't move.
import random
import test_tabs { BoundingBox, BrowserTab, css, open_tab, wait }
import ./advice { advise }
import ./club { club_puzzle }
import ./game { Game }
import ./heaps { Heaps }
import ./helpers { meddled }
import ./pages {
  ChosenHeaps, advice_shown, advice_words, encloses, evidence, evidence_at_rest, evidence_words,
  fast_forward, floor_box, let_hen_finish, open_barn, open_covered, open_riddle, place, put_sizes,
  reply, send, show_steps, solved_clues, steps, use_sizes,
}
import ./plan

with test_tabs

// The floor's place follows from the canvas's.
data Device { width: Int, height: Int, canvas: BoundingBox }

// Each layout of the style sheet starts a pixel above a multiple of 20, so its narrowest window is
// among these. The last three are phones on their sides.
const every_window: List<(Int, Int)> = [(320, 568)]
  + List.filled_by(56, step => (321 + 20 * step, 700))
  + [(480, 320), (568, 320), (844, 390)]

// Notes where the picture is in each window, and then goes back to one that has room to play in.
fn measure(tab: BrowserTab, windows: [(Int, Int)]) -> List<Device> {
  var devices = List<Device>()
  for (width, height) in windows {
    tab.resize(width, height)
    devices.push(Device { width, height, canvas: tab.bounding_box(css("canvas")) })
  }

  tab.resize(1100, 760)
  devices
}

fn window_of(width: Int, height: Int) -> BoundingBox {
  BoundingBox { x: 0, y: 0, width: F64(width), height: F64(height) }
}

fn check_clues(tab: BrowserTab, devices: [Device]) {
  count = evidence(tab).size
  for device in devices {
    tab.resize(device.width, device.height)
    (row, canvas) = (tab.bounding_box(css(".evidence")), tab.bounding_box(css("canvas")))
    covers = tab.bounding_boxes(css("canvas, .toast, .actions"))
    whole = tab.bounding_boxes(evidence_words())
      .count(box => encloses(row, box) and not covers.any(cover => cover.overlaps(box)))

    expect (device, whole) == (Device { ..device, canvas }, count)
    expect (device, encloses(window_of(device.width, device.height), row)) == (device, true)
    expect (device, tab.overflows_horizontally(css("html, .evidence"))) == (device, false)
  }
}

// A phone on its side may have to scroll down to the advice, so this goes by the whole page.
fn check_advice(tab: BrowserTab, devices: [Device]) {
  for device in devices {
    tab.resize(device.width, device.height)
    (words, canvas) = (tab.bounding_box(advice_words()), tab.bounding_box(css("canvas")))
    covers = tab.bounding_boxes(css("canvas, .status-line > :not(p), .counting, .shelf"))
    expect (device, covers.filter(cover => cover.overlaps(words)))
      == (Device { ..device, canvas }, [])
    expect (device, encloses(tab.bounding_box(css("main")), words)) == (device, true)
    expect (device, tab.overflows_horizontally(css("html"))) == (device, false)
  }

  tab.resize(1100, 760)
}

// Four phones and three tablets, and then the narrowest window of three of the layouts.
const common_windows: List<(Int, Int)> = [
  (320, 568), (360, 740), (390, 780), (844, 390), (768, 1024), (1024, 768), (1366, 1024),
  (761, 900), (1001, 700), (1341, 800),
]

test "phones and tablets show all of five clues, and all of the floor"
    with Heaps = ChosenHeaps { title: "Only small cartons", totals: [98_669] } {
  set_time_limit(20m)
  tab = open_covered(7, has_touch_screen: each(true, false))
  devices = measure(tab, common_windows)
  use_sizes(tab, [7, 8, 11, 13, 15])
  expect evidence_at_rest(tab)
    == ["1 lit", "7s leave 4", "8s leave 5", "11s leave 10", "13s leave 12", "15s leave 14"]
  check_clues(tab, devices)
  for (width, height) in common_windows {
    tab.resize(width, height)
    expect (width, encloses(window_of(width, height), floor_box(tab))) == (width, true)
  }
}

test "a narrow phone shows all of the great heap's four clues"
    with Heaps = ChosenHeaps { title: "The great heap", totals: [93_499] } {
  set_time_limit(20m)
  tab = open_covered(6, has_touch_screen: true)
  phones = measure(tab, [(360, 740), (320, 568), (375, 667)])
  use_sizes(tab, [11, 14, 25, 27])
  expect evidence_at_rest(tab)
    == ["1 lit", "11s leave 10", "14s leave 7", "25s leave 24", "27s leave 25"]
  check_clues(tab, phones)
}

test "on a phone on its side, the clues stay in view when the page is scrolled to the shelf"
    with Heaps = ChosenHeaps { title: "Only small cartons", totals: [98_669] } {
  set_time_limit(20m)
  tab = open_covered(7, has_touch_screen: true)
  tab.resize(844, 390)
  use_sizes(tab, [7, 8, 11, 13, 15])
  expect evidence_at_rest(tab).size == 6
  tab.click("Eraser")
  window = window_of(844, 390)
  expect tab.bounding_box(css("h1")).y < 0
  expect tab.bounding_boxes(evidence_words()).all(box => encloses(window, box))
  expect not tab.bounding_box(css(".top-bar")).overlaps(floor_box(tab))
}

test "tablets and phones show all of club night's advice about leftovers and a shared factor"
    with Heaps = ChosenHeaps { title: "Club night", totals: [49_999, 49_999] } {
  set_time_limit(20m)
  tab = open_barn(has_touch_screen: true)
  devices = measure(tab, [(768, 1024), (820, 1180), (360, 740), (320, 568)])
  let_hen_finish(tab)
  put_sizes(tab, [25, 24, 20, 29])
  fast_forward(tab)
  expect advice_shown(tab)
    == "25 and 20 share the factor 5, so the same leftovers come round every 17,400 eggs. Swap one of them."
  check_advice(tab, devices)

  place(tab, "Eraser", 2, 3)
  tab.click("Pour again")
  fast_forward(tab)
  expect advice_shown(tab)
    == "Packer 24 needs the whole heap, and packer 25 left 24 eggs over. Drag a second belt out of packer 25, to bring its leftovers."
  check_advice(tab, devices)
}

// The club's second round has five bays. Its hen lays the line, and the packers are then changed.
fn take_over_five_bays(tab: BrowserTab, sizes: [Int]) {
  place(tab, "Unpacker", 0, 0)
  tab.click("Watch the club")
  let_hen_finish(tab)
  put_sizes(tab, sizes, round: 1)
}

test "the widest clues that there can be are wholly in view in every window, even with a notice up"
    with Heaps = ChosenHeaps { title: "Club night", totals: [99_989, 99_989, 99_989] } {
  set_time_limit(30m)
  tab = open_barn(has_touch_screen: each(true, false))
  devices = measure(tab, every_window)
  take_over_five_bays(tab, [30, 30, 30, 30, 30])
  expect evidence_at_rest(tab) == ["3,333 lit"] + List<Text>.filled(5, "30s leave 29")
  place(tab, "Packer of 30", 0, 0)
  expect tab.count(css(".toast")) == 1
  check_clues(tab, devices)
}

const longest_advice = "Packer 29 needs the whole heap, and packer 30 left 29 eggs over. Drag a second belt out of packer 30, to bring its leftovers."

// Club night has the most buttons beside the advice, and a counted ledger is the largest.
test "the longest advice can all be read in every window, and so can the count beside its ledger"
    with Heaps = ChosenHeaps { title: "Club night", totals: [99_989, 99_989, 99_989] } {
  set_time_limit(30m)
  tab = open_barn(has_touch_screen: each(true, false))
  devices = measure(tab, every_window)
  take_over_five_bays(tab, [30, 29, 23, 19, 17])
  expect evidence_at_rest(tab)[0] == "1 lit" and tab.is_visible("Watch the club")
  check_advice(tab, devices)

  place(tab, "Eraser", 1, 1)
  tab.click("Pour again")
  fast_forward(tab)
  expect advice_shown(tab) == longest_advice
  check_advice(tab, devices)
}

test "a puzzle's longest advice about its count can be read in every window, beside its ledger"
    with Heaps = ChosenHeaps { title: "The great heap", totals: [50_399] } {
  set_time_limit(20m)
  tab = open_barn(has_touch_screen: true)
  tab.type("Puzzle", "6")
  devices = measure(tab, every_window)
  use_sizes(tab, [27, 25, 11, 24])
  fast_forward(tab)
  expect advice_shown(tab)
    == "The heap has exactly 50,399 eggs, but 27 and 24 share the factor 3. Swap one of them to solve the puzzle."
  check_advice(tab, devices)
}

test "no advice is longer than the one that's measured" (seed: Int) {
  set_time_limit(5m)
  var rng = random.new(seed)
  puzzle = club_puzzle(rng.below(4))
  floor = plan.built_floor(puzzle.plan, rng.sample(puzzle.sizes[8..], 5))
  var game = Game(floor, puzzle.limit, puzzle.draw_total(edit rng))
  for _ in 0..6 {
    game.rebuild(if rng.chance(0.3) { floor } else { meddled(game.floor, puzzle.sizes, edit rng) })
    for _ in 0..rng.below(100) { game.tick() }
    expect advise(game, is_club_night: rng.chance(0.5)).text.size <= longest_advice.size
  }
}

test "the great heap's working can all be read beside the floor, on a phone and on a desk"
    with Heaps = ChosenHeaps { title: "The great heap", totals: [86_421] } {
  set_time_limit(20m)

  // A touch screen gets larger controls.
  tab = open_covered(6, has_touch_screen: each(false, true))
  use_sizes(tab, [11, 14, 25, 27])
  fast_forward(tab)
  before = floor_box(tab)
  send(tab, "82571")
  show_steps(tab, 4)
  expect floor_box(tab) == before
  expect steps(tab)[3]
    == "27s leave 21: from 1,721, steps of 3,850 leave 20, 9, 25, 14, 3, 19, 8, 24, 13, 2, 18, 7, 23, 12, 1, 17, 6, 22, 11, 0, 16, 5, 21. So 1,721 + 22 × 3,850 = 86,421. Now count in 103,950s."

  for (width, height) in [(390, 780), (1280, 800)] {
    tab.resize(width, height)
    wait(500ms)
    window = window_of(width, height)
    (slate, tag) = (tab.bounding_box(css(".working")), tab.bounding_box(css(".name-tag")))
    expect tab.bounding_boxes(css(".step")).all(line => encloses(slate, line))
    expect tab.bounding_boxes(css(".working, .name-tag, .counting > *"))
      .all(box => encloses(window, box) and not box.overlaps(floor_box(tab)))
    expect encloses(window, floor_box(tab)) and not slate.overlaps(tag)
  }

  for _ in 0..2 {
    expect reply(tab) == "82,571 is out. In 27s it would leave 5, but the heap left 21."
    tab.click("Cover the board")
  }
}

test "a reply leaves the floor clear on a small phone, and the switch's label isn't covered" {
  set_time_limit(10m)
  tab = open_covered(3, has_touch_screen: true)
  use_sizes(tab, [4, 7, 6, 5])
  fast_forward(tab)
  send(tab, "300")
  expect reply(tab) == "300 is out. In 4s it would leave 0, but the heap left 1."
  for (width, height) in [(844, 390), (812, 375), (667, 375), (320, 568)] {
    tab.resize(width, height)
    expect (width, tab.bounding_box(css(".name-tag")).overlaps(floor_box(tab))) == (width, false)
    expect (width, tab.overflows_horizontally(css(".counting label"))) == (width, false)
  }
}

test "the notices of refused taps don't cover a bay" {
  set_time_limit(10m)
  tab = open_riddle()
  if each(false, true) { tab.resize(390, 800) }
  tab.click("Lay the belts for me")
  for _ in 0..3 { place(tab, "Packer of 4", 0, 0) }
  expect tab.count(css(".toast")) == 3
  put_sizes(tab, [4, 7, 3, 5])
  expect evidence_at_rest(tab) == solved_clues
}

test "the page fits a phone, and has its help there" {
  set_time_limit(10m)
  tab = open_tab("/")
  tab.resize(390, 800)
  expect not tab.overflows_horizontally(css("html"))
  tab.type("Puzzle", "6")
  expect tab.is_visible("Clear the floor") and not tab.overflows_horizontally(css("html"))
  tab.click("How to play")
  expect tab.is_visible("Count the heap from its leftovers")
  tab.click("Got it")
  expect not tab.is_visible("Count the heap from its leftovers")
}

test "at 1280 by 800, each of club night's sizes is wholly in view" {
  set_time_limit(10m)
  tab = open_tab("/")
  tab.resize(1280, 800)
  shelf = tab.bounding_box(css(".sizes"))
  expect shelf.x >= 0 and shelf.x + shelf.width <= 1280 and shelf.y + shelf.height <= 800
  for size in 2..=30 {
    carton = tab.bounding_box("Packer of {size}")
    expect shelf.x <= carton.x and carton.x + carton.width <= shelf.x + shelf.width
  }

  expect not tab.overflows_horizontally(css(".sizes, .carton"))
}
