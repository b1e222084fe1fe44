// What a press, a tap and a drag do, even when they're cut short or leave the floor.
import random
import shading { Vec2, vec2 }
import test_tabs { BrowserTab, css }
import ./floor { Ground }
import ./grid { Heading }
import ./keys
import ./pages {
  Pointer, advice_shown, canceled_touch, drag, evidence, evidence_at_rest, hold, open_barn,
  open_riddle, pixel_of, place, solved_clues, solved_riddle, trace_path,
}
import ./scene/layout

fn stroke_through(before: Floor, spots: [Spot], is_erasing: Bool = false) -> Stroke {
  var stroke = Stroke(before, spots[0], is_erasing)
  for spot in spots { stroke.reach(spot) }
  stroke
}

fn one_bale() -> Floor {
  Floor(grid.all_spots.map(spot => if spot == 5 { Ground.bale } else { Ground.paving }))
}

test "a quick drag fills in the squares between, as far as a bale" {
  expect stroke_through(one_bale(), [1, 8]).result().route(1) == [1, 2, 3, 4]
}

test "backing up takes the belt up again, and isn't a tap" {
  expect stroke_through(one_bale(), [1, 4, 2, 13]).result()
    == stroke_through(one_bale(), [1, 2, 13]).result()
  expect stroke_through(one_bale(), [1, 2, 1]).result() == one_bale()
  expect stroke_through(one_bale(), [1, 2, 1]).tapped() is none
  expect stroke_through(one_bale(), [1]).tapped() == 1
}

test "an erasing drag clears all that it crosses, even if it turns back" {
  laid = stroke_through(one_bale(), [0, 4]).result()
  expect stroke_through(laid, [2, 4, 2], is_erasing: true).result()
    == stroke_through(one_bale(), [0, 1]).result()
}

test "a drag off the floor's edge changes nothing, even if it comes back, and isn't a step"
    with test_tabs {
  set_time_limit(10m)
  tab = solved_riddle()
  floor = tab.stored(:local, "floor/3")
  drags: List<(Text, List<Vec2>)> = [
    ("Packer of 6", [vec2(2.5, 0.5), vec2(2.5, -2.5)]),
    ("Packer of 6", [vec2(2.5, 0.5), vec2(2.5, -2.5), vec2(2.5, 0.5)]),
    ("Packer of 5", [vec2(10.5, 3.5), vec2(11.2, 3.5)]),
    ("Unpacker", [vec2(4.5, 0.5), vec2(4.5, -1.5)]),
  ]
  for pointer in Pointer.all {
    for (tool, points) in drags {
      tab.click(tool)
      trace_path(tab, points, pointer)
      expect evidence(tab) == solved_clues and tab.stored(:local, "floor/3") == floor
    }
  }

  place(tab, "Packer of 6", 2, 0)
  expect evidence_at_rest(tab)[1] == "6s leave 1"

  // That tap, the hen's line and the four packers are the only steps.
  for _ in 0..6 { tab.click("Undo") }
  expect tab.is_disabled("Undo")
}

// A tap with the unpacker changes any square but a bale or the hopper.
test "no press that leaves its square by any edge is a tap, whether or not it comes back"
    with test_tabs {
  set_time_limit(20m)
  tab = open_riddle()
  for control in ["Pause", "Unpacker"] { tab.click(control) }
  var rng = random.new(4)
  for spot in grid.all_spots {
    for heading in Heading.all.filter(way => grid.neighbor(spot, way) is none) {
      start = layout.center_of(spot)
      away = start + layout.vector_of(heading) * F32(0.6 + rng.float() * 2)
      points: List<Vec2> = if rng.chance(0.5) { [start, away] } else { [start, away, start] }
      trace_path(tab, points, if rng.chance(0.5) { :finger } else { :mouse })
      expect (spot, heading, tab.is_disabled("Undo")) == (spot, heading, true)
    }
  }

  // A press that stirs within its square is still a tap.
  trace_path(tab, [vec2(0.5, 0.5), vec2(0.1, 0.1)], :finger)
  expect not tab.is_disabled("Undo")
}

test "a second finger doesn't disturb the belt that the first is drawing" with test_tabs {
  set_time_limit(10m)
  tab = open_barn()
  tab.click("Try a puzzle")
  (stray, end) = (pixel_of(tab, vec2(6.5, 4.5)), pixel_of(tab, vec2(2.5, 2.5)))
  hold(tab, [(0, 2)], pointer: :finger)
  tab.finger_down(css("canvas"), stray.0, stray.1, finger: 2)
  tab.finger_move(css("canvas"), end.0, end.1)
  expect advice_shown(tab).contains("Pick a carton size")
}

const no_belt =
  "There are at most 420 eggs. Drag a belt from the copper hopper through a steel bay."

const no_packer = "Pick a carton size, and tap the empty bay to put a packer there."
const has_packer = "Run the belt on through packer 4."

// These are two steps to undo, and the advice tells which of them stand.
fn lay_belt_and_packer(tab: BrowserTab) {
  tab.click("Packer of 4")
  drag(tab, [(0, 2), (1, 2)])
  drag(tab, [(2, 0)])
}

fn hold_eraser_past_packer(tab: BrowserTab) {
  tab.click("Eraser")
  hold(tab, [(2, 0), (3, 1)])
}

test "an erasure can be undone, though a key was pressed in the middle of it" with test_tabs {
  set_time_limit(10m)
  tab = open_riddle()
  lay_belt_and_packer(tab)
  hold_eraser_past_packer(tab)
  tab.press("backspace")
  tab.pointer_up()
  tab.click("Undo")
  expect advice_shown(tab) == has_packer
}

test "whatever key interrupts a drag, Undo goes back through every floor in order" with test_tabs {
  set_time_limit(40m)
  tab = open_riddle()
  tab.click("Pause")
  for key in keys.commands.map(command => Text(command.keys)) + ["up", "shift+up", "enter"] {
    lay_belt_and_packer(tab)
    hold_eraser_past_packer(tab)
    tab.focus("Lay the belts for me")
    tab.press(key.replace("mod", "ctrl"))
    tab.pointer_up()

    var floors = List<Text>()
    while not tab.is_disabled("Undo") {
      tab.click("Undo")
      floors.insert(0, advice_shown(tab))
    }

    floors.truncate(3)
    expect (key, floors) == (key, [no_belt, no_packer, has_packer])
  }
}

test "a canceled touch doesn't take a packer off" with test_tabs {
  set_time_limit(10m)
  tab = open_riddle()
  lay_belt_and_packer(tab)
  canceled_touch(tab, [(2, 0)])
  expect advice_shown(tab) == has_packer
}

test "a canceled touch places nothing, and what it has already drawn can be undone" with test_tabs {
  set_time_limit(20m)
  tab = open_riddle()
  for tool in ["Packer of 4", "Packer of 7", "Unpacker"] {
    lay_belt_and_packer(tab)
    tab.click(tool)
    for square in [(2, 0), (4, 3), (1, 2), (0, 0), (0, 4)] { canceled_touch(tab, [square]) }
    expect (tool, advice_shown(tab), tab.count(css(".toast"))) == (tool, has_packer, 0)
    for _ in 0..2 { tab.click("Undo") }
    expect tab.is_disabled("Undo")
  }

  canceled_touch(tab, [(0, 2), (1, 2)])
  tab.click("Eraser")
  canceled_touch(tab, [(1, 2)])
  expect advice_shown(tab) == no_belt
  for earlier in [no_packer, no_belt] {
    tab.click("Undo")
    expect advice_shown(tab) == earlier
  }
}
