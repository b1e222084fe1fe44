// The hen who lays the belts, and what does and doesn't stop her.
import random
import shading { vec2 }
import test_tabs { BrowserTab, css, wait }
import ./field { Clue }
import ./helpers { run_until_still }
import ./pages {
  advice_shown, canceled_touch, color_at, drag, draw_frame, evidence_at_rest, hold, is_hen_working,
  is_painted, move_to, open_riddle, place, put_sizes, riddle_bays, slow_tap, solved_advice,
  solved_clues, trace_path, use_sizes,
}

test "in any puzzle, her line ends with the true remainder of each size that was chosen" (
  seed: Int,
) {
  var rng = random.new(seed)
  puzzle = rng.choice(puzzles.puzzles) else panic("there are no puzzles")
  total = if rng.chance(0.25) { puzzle.limit } else { puzzle.draw_total(edit rng) }
  var game = Game(plan.bare_floor(puzzle.plan), puzzle.limit, total)
  line = plan.built_floor(puzzle.plan, puzzle.sizes).route(hopper)
  bays = line.filter(spot => game.floor.bays().has(spot))
  var sizes = List.filled(bays.size, puzzle.sizes[0]), chosen = Set<Int>()

  // Some players choose at every other tick, and some hardly ever.
  eagerness = 0.5 / F64(1 + rng.below(20))
  var hen = start_afresh(edit game, puzzle)
  while hen.spot() is not none {
    var floor = game.floor
    if rng.chance(eagerness) {
      bay = rng.below(bays.size)
      sizes[bay] = puzzle.sizes[rng.below(puzzle.sizes.size)]
      chosen.add(bay)
      floor.place(bays[bay], :packer(sizes[bay]))
      game.rebuild(floor)
    } else if rng.chance(0.01) {
      hen = start_afresh(edit game, puzzle)
    } else {
      hen.work(edit floor)
      game.rebuild(floor)
      game.tick()
    }

    // The scene draws the stock's machines.
    for bay in chosen {
      expect game.stock.stations[bays[bay]].machine == :packer(sizes[bay])
    }
  }

  run_until_still(edit game)
  expect game.field.clues == sizes.map(size => Clue { size, left_over: total % size })
}

const button = "Lay the belts for me"

// Whether the picture has the colors of 4, 7, 3 and 5 on the bays.
fn shows_packers(tab: BrowserTab) -> Bool {
  draw_frame(tab)
  for index, paint in [0x5aa9f0, 0x9d8cf5, 0xc9cc52, 0xf277a4] {
    (column, row) = riddle_bays[index]
    if not is_painted(color_at(tab, vec2(F32(column), F32(row)) + 0.1), paint) { return false }
  }

  true
}

test "asking twice keeps the chosen packers, and the empty bays get the smallest carton"
    with test_tabs {
  set_time_limit(10m)
  tab = open_riddle()
  put_sizes(tab, [4, 7])
  tab.double_click(button)
  expect evidence_at_rest(tab) == ["15 lit", "4s leave 1", "7s leave 0", "2s leave 1", "2s leave 1"]
}

test "the packers stay in view while she works, and when a belt stops her" with test_tabs {
  set_time_limit(10m)
  tab = open_riddle()
  use_sizes(tab, [4, 7, 3, 5])
  wait(2s)
  expect shows_packers(tab)

  drag(tab, [(0, 3), (1, 3)])
  expect evidence_at_rest(tab) == ["105 lit", "4s leave 1"]
  expect shows_packers(tab)
  tab.click(button)
  expect evidence_at_rest(tab) == solved_clues
}

test "she finishes her line with the sizes that are chosen while she works" with test_tabs {
  set_time_limit(10m)
  tab = open_riddle()
  tab.click(button)
  wait(2s)
  put_sizes(tab, [4, 7, 3, 5])
  expect shows_packers(tab)
  expect evidence_at_rest(tab) == solved_clues
  expect tab.is_visible(solved_advice)
}

test "changing a packer that has had eggs pours the heap again, and she goes on" with test_tabs {
  set_time_limit(10m)
  tab = open_riddle()
  use_sizes(tab, [6, 7, 3, 5])
  wait(5s)
  expect tab.attribute(css(".shares .boxed"), "style") != "flex-grow: 0;"
  put_sizes(tab, [4])
  expect tab.attribute(css(".shares .boxed"), "style") == "flex-grow: 0;"
  expect evidence_at_rest(tab) == solved_clues
}

test "she isn't stopped by a packer's own size, or by a tap that's refused" with test_tabs {
  set_time_limit(10m)
  tab = open_riddle()
  use_sizes(tab, [4, 7, 3, 5])
  wait(2s)
  put_sizes(tab, [4])
  place(tab, "Packer of 4", 0, 0)
  expect tab.is_visible("A packer needs one of the steel bays.")
  expect evidence_at_rest(tab) == solved_clues
}

// A tab is slow to open, so all of the rounds are drawn in one.
test "whatever is tapped with a size, and when, every bay ends with its true remainder"
    with test_tabs {
  set_time_limit(40m)
  tab = open_riddle()
  var rng = random.new(301)
  for _ in 0..8 {
    var sizes = [2, 2, 2, 2]
    tab.click(button)
    while is_hen_working(tab) {
      anywhere = (rng.below(grid.columns), rng.below(grid.rows))
      square = if rng.chance(0.75) { riddle_bays[rng.below(4)] } else { anywhere }
      size = 2 + rng.below(6)
      tab.click("Packer of {size}")
      slow_tap(tab, square, 500ms * rng.below(4), rng.chance(0.5))
      if riddle_bays.find(square) is some(bay) { sizes[bay] = size }
      wait(500ms * rng.below(4))
    }

    expect evidence_at_rest(tab)[1..] == sizes.map(size => "{size}s leave {301 % size}")
    tab.click("Clear the floor")
  }
}

test "a tap that began while she worked takes no packer off, though a later one does"
    with test_tabs {
  set_time_limit(10m)
  tab = open_riddle()
  use_sizes(tab, [4, 7, 3, 5])
  slow_tap(tab, (10, 3), 20s, true)
  expect not is_hen_working(tab)
  expect evidence_at_rest(tab) == solved_clues

  drag(tab, [(10, 3)])
  expect evidence_at_rest(tab) == ["5 lit", "4s leave 1", "7s leave 0", "3s leave 1"]
}

table Touch    | stops_her: Bool {
  belt         | true
  erasure      | true
  unpacker     | true
  undo         | true
  clearing     | true
  blocked_belt | false
  on_bale      | false
  size_by_key  | false
  pour_again   | false
  blocked_key  | false
  held_undo    | false
  canceled_tap | false
  off_the_edge | false
  old_belt     | false
}

test "a belt, an erasure, an unpacker, Undo and clearing stop her, but not if they're refused"
    with test_tabs {
  set_time_limit(10m)
  tab = open_riddle()
  for touch in Touch.all {
    tab.click(button)
    wait(2s)
    match touch {
      :belt => drag(tab, [(0, 3), (1, 3)])
      :erasure => place(tab, "Eraser", 3, 0)
      :unpacker => place(tab, "Unpacker", 0, 0)
      :undo => tab.click("Undo")
      :clearing => tab.click("Clear the floor")
      :blocked_belt => drag(tab, [(0, 3), (0, 4)])
      :on_bale => place(tab, "Unpacker", 0, 4)
      :size_by_key => {
        tab.click("Packer of 7")
        move_to(tab, (4, 3))
        tab.press("t")
      }
      :pour_again => tab.click("Pour again")
      :blocked_key => {
        move_to(tab, (0, 4))
        for key in ["u", "shift+left", "shift+up"] { tab.press(key) }
      }
      :held_undo => {
        tab.click("Packer of 7")
        hold(tab, [(4, 3)])
        tab.press("ctrl+z")
        tab.pointer_up()
      }
      :canceled_tap => {
        tab.click("Unpacker")
        canceled_touch(tab, [(0, 0)])
      }
      :off_the_edge => {
        tab.click("Unpacker")
        trace_path(tab, [vec2(0.5, 0.5), vec2(0.5, -1.5), vec2(0.5, 0.5)], :mouse)
      }
      :old_belt => drag(tab, [(0, 2), (1, 2)])
    }

    expect (touch, is_hen_working(tab)) == (touch, not touch.stops_her)
  }

  expect evidence_at_rest(tab) == ["30 lit", "2s leave 1", "7s leave 0", "2s leave 1", "2s leave 1"]
}

test "a prompt Undo of the belt that stopped her doesn't set her to work again" with test_tabs {
  set_time_limit(10m)
  tab = open_riddle()
  use_sizes(tab, [4, 7, 3, 5])
  wait(2s)
  drag(tab, [(0, 3), (1, 3)])
  wait(1s)
  tab.click("Undo")
  expect not is_hen_working(tab)
  expect evidence_at_rest(tab) == ["105 lit", "4s leave 1"]
  expect advice_shown(tab) == "Run the belt on through packer 7."
}

test "what she lays under a held pointer isn't lost to a drag, and isn't a step to undo"
    with test_tabs {
  set_time_limit(10m)
  tab = open_riddle()
  tab.click(button)
  slow_tap(tab, (0, 0), 2s, true)
  tab.click("Undo")
  expect tab.is_disabled("Undo")

  use_sizes(tab, [4, 7, 3, 5])
  hold(tab, [(0, 3)])
  wait(20s)
  move_to(tab, (1, 3))
  tab.pointer_up()
  tab.click("Undo")
  expect evidence_at_rest(tab) == solved_clues
}
