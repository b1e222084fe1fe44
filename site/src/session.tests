// A person and the hen, who share the floor of the old riddle.
import random
import shading { Vec2, vec2 }
import test_tabs { BrowserTab, css, wait }
import ./grid { Heading }
import ./heaps { Heaps }
import ./pages {
  ChosenHeaps, Pointer, advice_shown, canceled_touch, color_at, drag, draw_frame, evidence,
  evidence_at_rest, hold, is_hen_working, is_painted, move_to, open_barn, open_riddle, place,
  put_sizes, riddle_bays, slow_tap, solved_advice, solved_clues, solved_riddle, trace_path,
  use_sizes,
}
import ./keys
import ./scene/layout

with test_tabs

const button = "Lay the belts for me"

// Whether the picture has the colors of 4, 7, 3 and 5 on the bays.
fn shows_packers(tab: BrowserTab) -> Bool {
  draw_frame(tab)
  for index, paint in [0x5aa9f0, 0x9d8cf5, 0xc9cc52, 0xf277a4] {
    (column, row) = riddle_bays[index]
    if not is_painted(color_at(tab, vec2(F32(column), F32(row)) + 0.1), paint) { return false }
  }

  true
}

test "asking twice keeps the chosen packers, and the empty bays get the smallest carton" {
  set_time_limit(10m)
  tab = open_riddle()
  put_sizes(tab, [4, 7])
  tab.double_click(button)
  expect evidence_at_rest(tab) == ["15 lit", "4s leave 1", "7s leave 0", "2s leave 1", "2s leave 1"]
}

test "the packers stay in view while she works, and when a belt stops her" {
  set_time_limit(10m)
  tab = open_riddle()
  use_sizes(tab, [4, 7, 3, 5])
  wait(2s)
  expect shows_packers(tab)

  drag(tab, [(0, 3), (1, 3)])
  expect evidence_at_rest(tab) == ["105 lit", "4s leave 1"]
  expect shows_packers(tab)
  tab.click(button)
  expect evidence_at_rest(tab) == solved_clues
}

test "she finishes her line with the sizes that are chosen while she works" {
  set_time_limit(10m)
  tab = open_riddle()
  tab.click(button)
  wait(2s)
  put_sizes(tab, [4, 7, 3, 5])
  expect shows_packers(tab)
  expect evidence_at_rest(tab) == solved_clues
  expect tab.is_visible(solved_advice)
}

test "changing a packer that has had eggs pours the heap again, and she goes on" {
  set_time_limit(10m)
  tab = open_riddle()
  use_sizes(tab, [6, 7, 3, 5])
  wait(5s)
  expect tab.attribute(css(".shares .boxed"), "style") != "flex-grow: 0;"
  put_sizes(tab, [4])
  expect tab.attribute(css(".shares .boxed"), "style") == "flex-grow: 0;"
  expect evidence_at_rest(tab) == solved_clues
}

test "she isn't stopped by a packer's own size, or by a tap that's refused" {
  set_time_limit(10m)
  tab = open_riddle()
  use_sizes(tab, [4, 7, 3, 5])
  wait(2s)
  put_sizes(tab, [4])
  place(tab, "Packer of 4", 0, 0)
  expect tab.is_visible("A packer needs one of the steel bays.")
  expect evidence_at_rest(tab) == solved_clues
}

// A tab is slow to open, so all of the rounds are drawn in one.
test "whatever is tapped with a size, and when, every bay ends with its true remainder" {
  set_time_limit(40m)
  tab = open_riddle()
  var rng = random.new(301)
  for _ in 0..8 {
    var sizes = [2, 2, 2, 2]
    tab.click(button)
    while is_hen_working(tab) {
      anywhere = (rng.below(grid.columns), rng.below(grid.rows))
      square = if rng.chance(0.75) { riddle_bays[rng.below(4)] } else { anywhere }
      size = 2 + rng.below(6)
      tab.click("Packer of {size}")
      slow_tap(tab, square, 500ms * rng.below(4), rng.chance(0.5))
      if riddle_bays.find(square) is some(bay) { sizes[bay] = size }
      wait(500ms * rng.below(4))
    }

    expect evidence_at_rest(tab)[1..] == sizes.map(size => "{size}s leave {301 % size}")
    tab.click("Clear the floor")
  }
}

test "a tap that began while she worked takes no packer off, though a later one does" {
  set_time_limit(10m)
  tab = open_riddle()
  use_sizes(tab, [4, 7, 3, 5])
  slow_tap(tab, (10, 3), 20s, true)
  expect not is_hen_working(tab)
  expect evidence_at_rest(tab) == solved_clues

  drag(tab, [(10, 3)])
  expect evidence_at_rest(tab) == ["5 lit", "4s leave 1", "7s leave 0", "3s leave 1"]
}

table Touch    | stops_her: Bool {
  belt         | true
  erasure      | true
  unpacker     | true
  undo         | true
  clearing     | true
  blocked_belt | false
  on_bale      | false
  size_by_key  | false
  pour_again   | false
  blocked_key  | false
  held_undo    | false
  canceled_tap | false
  off_the_edge | false
  old_belt     | false
}

test "a belt, an erasure, an unpacker, Undo and clearing stop her, but not if they're refused" {
  set_time_limit(10m)
  tab = open_riddle()
  for touch in Touch.all {
    tab.click(button)
    wait(2s)
    match touch {
      :belt => drag(tab, [(0, 3), (1, 3)])
      :erasure => place(tab, "Eraser", 3, 0)
      :unpacker => place(tab, "Unpacker", 0, 0)
      :undo => tab.click("Undo")
      :clearing => tab.click("Clear the floor")
      :blocked_belt => drag(tab, [(0, 3), (0, 4)])
      :on_bale => place(tab, "Unpacker", 0, 4)
      :size_by_key => {
        tab.click("Packer of 7")
        move_to(tab, (4, 3))
        tab.press("t")
      }
      :pour_again => tab.click("Pour again")
      :blocked_key => {
        move_to(tab, (0, 4))
        for key in ["u", "shift+left", "shift+up"] { tab.press(key) }
      }
      :held_undo => {
        tab.click("Packer of 7")
        hold(tab, [(4, 3)])
        tab.press("ctrl+z")
        tab.pointer_up()
      }
      :canceled_tap => {
        tab.click("Unpacker")
        canceled_touch(tab, [(0, 0)])
      }
      :off_the_edge => {
        tab.click("Unpacker")
        trace_path(tab, [vec2(0.5, 0.5), vec2(0.5, -1.5), vec2(0.5, 0.5)], :mouse)
      }
      :old_belt => drag(tab, [(0, 2), (1, 2)])
    }

    expect (touch, is_hen_working(tab)) == (touch, not touch.stops_her)
  }

  expect evidence_at_rest(tab) == ["30 lit", "2s leave 1", "7s leave 0", "2s leave 1", "2s leave 1"]
}

test "what she lays under a held pointer isn't lost to a drag, and isn't a step to undo" {
  set_time_limit(10m)
  tab = open_riddle()
  tab.click(button)
  slow_tap(tab, (0, 0), 2s, true)
  tab.click("Undo")
  expect tab.is_disabled("Undo")

  use_sizes(tab, [4, 7, 3, 5])
  hold(tab, [(0, 3)])
  wait(20s)
  move_to(tab, (1, 3))
  tab.pointer_up()
  tab.click("Undo")
  expect evidence_at_rest(tab) == solved_clues
}

test "on club night, even a refused tap takes over" {
  set_time_limit(10m)
  tab = open_barn()
  expect is_hen_working(tab) and not tab.is_visible("Watch the club")
  place(tab, "Packer of 4", 0, 2)
  expect not is_hen_working(tab) and tab.is_visible("Watch the club")
}

test "the notices of refused taps don't cover a bay" {
  set_time_limit(10m)
  tab = open_riddle()
  if each(false, true) { tab.resize(390, 800) }
  tab.click(button)
  for _ in 0..3 { place(tab, "Packer of 4", 0, 0) }
  expect tab.count(css(".toast")) == 3
  put_sizes(tab, [4, 7, 3, 5])
  expect evidence_at_rest(tab) == solved_clues
}

test "neither Undo nor a held drag brings one puzzle's bays into another" {
  set_time_limit(10m)
  tab = open_barn()
  tab.type("Puzzle", "7")
  drag(tab, [(0, 2), (0, 1)])
  hold(tab, [(0, 3), (1, 3)])
  tab.type("Puzzle", "3")
  move_to(tab, (1, 4))
  tab.pointer_up()
  expect tab.is_disabled("Undo")

  use_sizes(tab, [4, 7, 3, 5])
  expect evidence_at_rest(tab) == solved_clues
}

const no_belt =
  "There are at most 420 eggs. Drag a belt from the copper hopper through a steel bay."

const no_packer = "Pick a carton size, and tap the empty bay to put a packer there."
const has_packer = "Run the belt on through packer 4."

// These are two steps to undo, and the advice tells which of them stand.
fn lay_belt_and_packer(tab: BrowserTab) {
  tab.click("Packer of 4")
  drag(tab, [(0, 2), (1, 2)])
  drag(tab, [(2, 0)])
}

fn hold_eraser_past_packer(tab: BrowserTab) {
  tab.click("Eraser")
  hold(tab, [(2, 0), (3, 1)])
}

test "an erasure can be undone, though a key was pressed in the middle of it" {
  set_time_limit(10m)
  tab = open_riddle()
  lay_belt_and_packer(tab)
  hold_eraser_past_packer(tab)
  tab.press("backspace")
  tab.pointer_up()
  tab.click("Undo")
  expect advice_shown(tab) == has_packer
}

test "whatever key interrupts a drag, Undo goes back through every floor in order" {
  set_time_limit(40m)
  tab = open_riddle()
  tab.click("Pause")
  for key in keys.commands.map(command => Text(command.keys)) + ["up", "shift+up", "enter"] {
    lay_belt_and_packer(tab)
    hold_eraser_past_packer(tab)
    tab.focus(button)
    tab.press(key.replace("mod", "ctrl"))
    tab.pointer_up()

    var floors = List<Text>()
    while not tab.is_disabled("Undo") {
      tab.click("Undo")
      floors.insert(0, advice_shown(tab))
    }

    floors.truncate(3)
    expect (key, floors) == (key, [no_belt, no_packer, has_packer])
  }
}

test "a canceled touch doesn't take a packer off" {
  set_time_limit(10m)
  tab = open_riddle()
  lay_belt_and_packer(tab)
  canceled_touch(tab, [(2, 0)])
  expect advice_shown(tab) == has_packer
}

test "a canceled touch places nothing, and what it has already drawn can be undone" {
  set_time_limit(20m)
  tab = open_riddle()
  for tool in ["Packer of 4", "Packer of 7", "Unpacker"] {
    lay_belt_and_packer(tab)
    tab.click(tool)
    for square in [(2, 0), (4, 3), (1, 2), (0, 0), (0, 4)] { canceled_touch(tab, [square]) }
    expect (tool, advice_shown(tab), tab.count(css(".toast"))) == (tool, has_packer, 0)
    for _ in 0..2 { tab.click("Undo") }
    expect tab.is_disabled("Undo")
  }

  canceled_touch(tab, [(0, 2), (1, 2)])
  tab.click("Eraser")
  canceled_touch(tab, [(1, 2)])
  expect advice_shown(tab) == no_belt
  for earlier in [no_packer, no_belt] {
    tab.click("Undo")
    expect advice_shown(tab) == earlier
  }
}

test "the key for Undo doesn't stop the club when there's nothing to undo" {
  set_time_limit(10m)
  tab = open_barn()
  tab.press("ctrl+z")
  expect is_hen_working(tab) and not tab.is_visible("Watch the club")
}

test "clearing the floor is one step of Undo, even under a held drag, and keeps the heap"
    with Heaps = ChosenHeaps { title: "The first basket", totals: [29, 30] } {
  set_time_limit(10m)
  tab = open_barn()
  expect not tab.is_visible("Clear the floor")
  tab.click("Try a puzzle")
  expect tab.is_disabled("Clear the floor")
  place(tab, "Packer of 4", 3, 2)
  drag(tab, [(0, 2), (4, 2)])
  expect evidence_at_rest(tab) == ["18 lit", "4s leave 1"]

  hold(tab, [(4, 3), (5, 3)])
  tab.press_in("Clear the floor", "enter")
  move_to(tab, (6, 3))
  tab.pointer_up()
  expect evidence(tab) == ["70 lit"] and tab.is_disabled("Clear the floor")

  // The key is still heard, though the button that had the focus is now disabled.
  tab.press("ctrl+z")
  expect evidence_at_rest(tab) == ["18 lit", "4s leave 1"]
  for _ in 0..3 { tab.click("Undo") }
  expect tab.is_disabled("Undo") and tab.is_disabled("Clear the floor")
}

test "a drag off the floor's edge changes nothing, even if it comes back, and isn't a step" {
  set_time_limit(10m)
  tab = solved_riddle()
  floor = tab.stored(:local, "floor/3")
  drags: List<(Text, List<Vec2>)> = [
    ("Packer of 6", [vec2(2.5, 0.5), vec2(2.5, -2.5)]),
    ("Packer of 6", [vec2(2.5, 0.5), vec2(2.5, -2.5), vec2(2.5, 0.5)]),
    ("Packer of 5", [vec2(10.5, 3.5), vec2(11.2, 3.5)]),
    ("Unpacker", [vec2(4.5, 0.5), vec2(4.5, -1.5)]),
  ]
  for pointer in Pointer.all {
    for (tool, points) in drags {
      tab.click(tool)
      trace_path(tab, points, pointer)
      expect evidence(tab) == solved_clues and tab.stored(:local, "floor/3") == floor
    }
  }

  place(tab, "Packer of 6", 2, 0)
  expect evidence_at_rest(tab)[1] == "6s leave 1"

  // That tap, the hen's line and the four packers are the only steps.
  for _ in 0..6 { tab.click("Undo") }
  expect tab.is_disabled("Undo")
}

// A tap with the unpacker changes any square but a bale or the hopper.
test "no press that leaves its square by any edge is a tap, whether or not it comes back" {
  set_time_limit(20m)
  tab = open_riddle()
  for control in ["Pause", "Unpacker"] { tab.click(control) }
  var rng = random.new(4)
  for spot in grid.all_spots {
    for heading in Heading.all.filter(way => grid.neighbor(spot, way) is none) {
      start = layout.center_of(spot)
      away = start + layout.vector_of(heading) * F32(0.6 + rng.float() * 2)
      points: List<Vec2> = if rng.chance(0.5) { [start, away] } else { [start, away, start] }
      trace_path(tab, points, if rng.chance(0.5) { :finger } else { :mouse })
      expect (spot, heading, tab.is_disabled("Undo")) == (spot, heading, true)
    }
  }

  // A press that stirs within its square is still a tap.
  trace_path(tab, [vec2(0.5, 0.5), vec2(0.1, 0.1)], :finger)
  expect not tab.is_disabled("Undo")
}

test "a prompt Undo of the belt that stopped her doesn't set her to work again" {
  set_time_limit(10m)
  tab = open_riddle()
  use_sizes(tab, [4, 7, 3, 5])
  wait(2s)
  drag(tab, [(0, 3), (1, 3)])
  wait(1s)
  tab.click("Undo")
  expect not is_hen_working(tab)
  expect evidence_at_rest(tab) == ["105 lit", "4s leave 1"]
  expect advice_shown(tab) == "Run the belt on through packer 7."
}
