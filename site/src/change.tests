// What a step of Undo is, and what it brings back.
import random { Rng }
import shading { vec2 }
import test_tabs { BrowserTab, becomes_true, css, wait }
import ./heaps { Heaps }
import ./pages {
  ChosenHeaps, advice_shown, color_at, confetti_falls, count_along, drag, draw_frame,
  draw_riddle_chute, evidence, evidence_at_rest, fast_forward, hold, is_eggshell, is_gold,
  is_hen_working, layout_of, ledger, move_to, open_barn, open_covered, open_riddle, place,
  put_sizes, reply, send, show_steps, solved_advice, solved_clues, solved_ledger, solved_riddle,
  start_riddle, steps, ticked, use_sizes,
}
import ./scene/lattice { Lattice }

with test_tabs

fn check_solved(tab: BrowserTab) {
  expect evidence(tab) == solved_clues
    and advice_shown(tab) == solved_advice
    and tab.is_visible("Next puzzle")
  expect ledger(tab) == solved_ledger
  draw_frame(tab)
  cells = Lattice(layout_of(tab).board, 420)

  // Only the last clue dims 49 and 385, so a wave would leave them gold for a while.
  for total in [49, 301, 302, 305, 385] {
    above_number = cells.position(F32(total)) - vec2(0, cells.cell.y * 0.36)
    expect (total, is_gold(color_at(tab, above_number))) == (total, total == 301)
  }

  expect count_along(tab, vec2(9.1, 4.1), vec2(9.9, 4.7), is_eggshell) >= 3
  expect [vec2(2.97, -0.22), vec2(4.97, 2.78)].all(rosette => is_gold(color_at(tab, rosette)))
}

test "a solved board comes back while it's paused, after a stray packer or an erasing drag" {
  set_time_limit(10m)
  tab = solved_riddle()
  tab.click("Pause")
  floor = tab.stored(:local, "floor/3")
  place(tab, "Packer of 6", 8, 0)
  wait(1s)
  expect evidence(tab) == ["420 lit"] and tab.stored(:local, "floor/3") != floor
  tab.click("Undo")
  check_solved(tab)
  expect confetti_falls(tab, 3.5)

  tab.click("Eraser")
  drag(tab, [(9, 4), (10, 4), (10, 3)])
  expect evidence(tab) == ["420 lit"]
  tab.click("Undo")
  check_solved(tab)
  expect tab.stored(:local, "floor/3") == floor
}

test "each Undo brings back its own change's clues, and one that swept nothing leaves them" {
  set_time_limit(10m)
  tab = open_riddle()
  put_sizes(tab, [4, 7])
  place(tab, "Unpacker", 4, 0)
  drag(tab, [(0, 2), (1, 2), (1, 0), (4, 0), (4, 4)])
  one_belt = tab.stored(:local, "floor/3")
  draw_riddle_chute(tab)
  expect evidence_at_rest(tab)[0] == "15 lit"
  place(tab, "Packer of 5", 4, 3)
  expect evidence_at_rest(tab)[0] == "21 lit"
  place(tab, "Packer of 3", 2, 0)
  expect evidence_at_rest(tab)[0] == "28 lit"

  tab.click("Pause")
  tab.click("Undo")
  expect evidence(tab) == ["21 lit", "4s leave 1", "5s leave 1"]
  for _ in 0..2 {
    tab.click("Undo")
    expect evidence(tab) == ["15 lit", "4s leave 1", "7s leave 0"]
  }

  expect tab.stored(:local, "floor/3") == one_belt
}

test "eggs that were on their way carry on from where they were" {
  set_time_limit(10m)
  tab = open_riddle()
  use_sizes(tab, [4, 7, 3, 5])
  expect becomes_true(60s, () => evidence(tab).has("7s leave 0"))
  tab.click("Pause")
  place(tab, "Packer of 2", 2, 0)
  tab.click("Undo")
  expect evidence(tab) == ["15 lit", "4s leave 1", "7s leave 0"]
  expect advice_shown(tab) == "Packing in 3s. The remainder counts once the whole heap has arrived."

  // The whole heap takes twenty seconds to pour.
  tab.click("Pause")
  wait(15s)
  check_solved(tab)
}

test "clearing the floor and asking for the belts are undone under the cloth, and cost no star"
    with Heaps = ChosenHeaps { title: "Only small cartons", totals: [98_669] } {
  set_time_limit(20m)
  tab = open_covered(7)
  use_sizes(tab, [7, 8, 11, 13, 15])
  five_clues: List<Text> = [
    "1 lit", "7s leave 4", "8s leave 5", "11s leave 10", "13s leave 12", "15s leave 14",
  ]
  expect evidence_at_rest(tab) == five_clues
  tab.click("Pause")
  before = tab.screen()
  tab.click("Clear the floor")
  expect evidence(tab) == ["100,000 lit"]
  tab.click("Undo")
  expect evidence(tab) == five_clues and tab.is_visible("Name the count")
  expect advice_shown(tab) == "The remainders settle it. Name the count."
  expect tab.screen() == before

  tab.click("Pause")
  before_hen = (tab.screen(), tab.stored(:local, "floor/7"))
  tab.click("Lay the belts for me")
  wait(2s)
  expect is_hen_working(tab)
  tab.click("Undo")
  for _ in 0..2 {
    expect (tab.screen(), tab.stored(:local, "floor/7")) == before_hen
    wait(2s)
  }

  send(tab, "98,669")
  expect ticked(tab) == ["7. Only small cartons ★"]
}

test "the lines and the reply that went don't come back, and nor does the chance of a star" {
  set_time_limit(10m)
  tab = open_covered(3)
  use_sizes(tab, [4, 7, 3, 5])
  fast_forward(tab)
  show_steps(tab, 2)
  send(tab, "29")
  expect steps(tab).size == 2 and reply(tab) != ""
  place(tab, "Packer of 6", 8, 0)
  tab.click("Undo")
  expect evidence(tab) == solved_clues and steps(tab).is_empty() and reply(tab) == ""
  show_steps(tab, 1)
  expect steps(tab) == ["4s leave 1: start at 1, and count in 4s."]
  send(tab, "301")
  expect ticked(tab) == ["3. The old riddle ✓"]
}

test "clues that come back to an uncovered board cost the star" {
  set_time_limit(10m)
  tab = open_covered(3)
  use_sizes(tab, [4, 7, 3, 5])
  fast_forward(tab)
  tab.click("Pause")
  place(tab, "Packer of 6", 8, 0)
  for control in ["Cover the board", "Undo", "Cover the board"] { tab.click(control) }
  send(tab, "301")
  expect ticked(tab) == ["3. The old riddle ✓"]
}

test "on club night, the count comes back, and the club doesn't take over again" {
  set_time_limit(20m)
  tab = open_barn()
  tab.click("Fast")
  expect becomes_true(20s, () => evidence(tab)[0] == "1 lit")
  tab.click("Pause")
  before = (evidence(tab), advice_shown(tab))
  place(tab, "Packer of 2", 2, 4)
  expect evidence(tab) == ["100,000 lit"]
  tab.click("Undo")
  expect (evidence(tab), advice_shown(tab)) == before

  tab.click("Pause")
  wait(20s)
  expect (evidence(tab), advice_shown(tab)) == before and tab.is_visible("Watch the club")
}

test "Undo reaches past pouring again, but never brings back an earlier heap"
    with Heaps = ChosenHeaps { title: "The first basket", totals: [53, 29] } {
  set_time_limit(10m)
  tab = open_barn()
  tab.type("Puzzle", "1")
  use_sizes(tab, [8, 9])
  fast_forward(tab)
  place(tab, "Packer of 12", 8, 2)
  tab.click("Pour again")
  tab.click("Undo")
  expect evidence(tab) == ["1 lit", "8s leave 5", "9s leave 8"]

  place(tab, "Packer of 12", 8, 2)
  tab.click("Another heap")
  tab.click("Undo")
  expect evidence(tab) == ["70 lit"]
  expect evidence_at_rest(tab) == ["1 lit", "8s leave 5", "9s leave 2"]
}

test "the riddle's next heap is another heap, though it has the same total" {
  set_time_limit(10m)
  tab = solved_riddle()
  place(tab, "Packer of 6", 8, 0)
  tab.click("Another heap")
  tab.click("Undo")
  expect evidence(tab) == ["420 lit"]
}

test "a drag goes back to just before it first changed the floor, not to its press or its sweep" {
  set_time_limit(10m)
  tab = start_riddle(7)
  draw_riddle_chute(tab)
  tab.click("Eraser")
  hold(tab, [(1, 3)])
  expect becomes_true(60s, () => evidence(tab).has("4s leave 1"))

  // By now the heap has passed (1, 2), so erasing that sweeps nothing.
  move_to(tab, (1, 2))
  expect evidence(tab) == ["105 lit", "4s leave 1"]
  expect becomes_true(20s, () => evidence(tab).has("7s leave 0"))
  for square in [(1, 0), (2, 0)] { move_to(tab, square) }
  tab.pointer_up()
  expect evidence(tab) == ["420 lit"]
  tab.click("Undo")
  expect evidence(tab) == ["105 lit", "4s leave 1"]
}

test "a drag that sweeps up the eggs and then backs up is a step of its own" {
  set_time_limit(10m)
  tab = solved_riddle()
  floor = tab.stored(:local, "floor/3")
  tab.click("Pause")
  drag(tab, [(10, 4), (10, 3), (10, 4)])
  expect evidence(tab) == ["420 lit"] and tab.stored(:local, "floor/3") == floor
  tab.click("Undo")
  expect evidence(tab) == solved_clues and tab.stored(:local, "floor/3") == floor
}

test "asking for the belts sweeps nothing while every egg is on the heap" {
  set_time_limit(10m)
  tab = solved_riddle()
  for control in ["Pause", "Pour again", "Lay the belts for me", "Pause"] { tab.click(control) }
  fast_forward(tab)
  tab.click("Undo")
  expect evidence(tab) == solved_clues
}

test "a board that comes back solved gets its tick, though a count was showing already" {
  set_time_limit(10m)
  tab = open_covered(3)
  use_sizes(tab, [4, 7, 3, 5])
  fast_forward(tab)
  place(tab, "Packer of 6", 8, 0)
  fast_forward(tab)
  send(tab, "301")
  expect advice_shown(tab).contains("4 and 6 share") and ticked(tab).is_empty()
  tab.click("Undo")
  expect advice_shown(tab) == solved_advice and ticked(tab) == ["3. The old riddle ✓"]
}

test "a belt that eggs have run onto costs no clue whenever it's undone, unless the heap is another" {
  set_time_limit(10m)
  tab = solved_riddle()

  // The cartons follow the pointer.
  hold(tab, [(9, 4), (9, 3)])
  wait(6s)
  tab.pointer_up()
  wait(4s)
  expect evidence(tab) == solved_clues
  tab.click("Undo")
  check_solved(tab)

  floor = tab.stored(:local, "floor/3")
  drag(tab, [(9, 4), (9, 3)])
  wait(1m)
  tab.click("Undo")
  check_solved(tab)

  drag(tab, [(9, 4), (9, 3)])
  tab.click("Another heap")
  expect evidence_at_rest(tab) == solved_clues
  for control in ["Pause", "Undo"] { tab.click(control) }
  expect evidence(tab) == ["420 lit"] and tab.stored(:local, "floor/3") == floor
}

test "an unpacker that's tapped off costs nothing if it's undone in a second, not counting a pause" {
  set_time_limit(10m)
  tab = open_riddle()
  use_sizes(tab, [4, 7, 3, 5])
  for pause in [0s, 1m] {
    expect becomes_true(60s, () => evidence(tab).has("7s leave 0"))
    place(tab, "Unpacker", 10, 1)
    wait(1s)
    tab.click("Pause")
    wait(pause)
    tab.click("Undo")
    expect evidence(tab) == ["15 lit", "4s leave 1", "7s leave 0"]
    expect advice_shown(tab)
      == "Packing in 3s. The remainder counts once the whole heap has arrived."

    tab.click("Pause")
    wait(15s)
    expect evidence(tab) == solved_clues and advice_shown(tab) == solved_advice
    tab.click("Pour again")
  }
}

test "a prompt Undo brings back eggs that went astray, and boxes up those that were spilled" {
  set_time_limit(10m)
  tab = solved_riddle()
  tab.click("Pour again")
  wait(5s)
  drag(tab, [(1, 1), (2, 1)])
  wait(1s)
  tab.click("Undo")
  expect evidence_at_rest(tab) == solved_clues

  tab.click("Pause")
  place(tab, "Unpacker", 9, 4)
  expect ledger(tab) == ["300 loose", "0 boxed", "1 leftover"]
  tab.click("Undo")
  expect ledger(tab) == solved_ledger
}

test "a drag that leads eggs astray and then backs up is a step of its own, unlike one that doesn't" {
  set_time_limit(10m)
  tab = solved_riddle()
  floor = tab.stored(:local, "floor/3")
  tab.click("Pour again")
  wait(5s)
  for (start, astray) in [((1, 1), (2, 1)), ((0, 3), (1, 3))] {
    hold(tab, [start, astray])
    wait(1s)
    move_to(tab, start)
    tab.pointer_up()
  }

  tab.click("Undo")
  expect evidence_at_rest(tab) == solved_clues and tab.stored(:local, "floor/3") == floor
}

test "a clue that a prompt Undo takes back takes just its own line of working" {
  set_time_limit(10m)
  tab = open_riddle()
  use_sizes(tab, [4, 7, 3, 5])
  expect becomes_true(60s, () => evidence(tab).has("7s leave 0"))
  show_steps(tab, 2)
  lines = steps(tab)
  drag(tab, [(0, 3), (1, 3)])
  expect becomes_true(4s, () => evidence(tab).has("3s leave 1"))
  show_steps(tab, 1)
  tab.click("Undo")
  expect evidence(tab) == ["15 lit", "4s leave 1", "7s leave 0"] and steps(tab) == lines
}

test "a late Undo of a belt that no egg went near changes just the floor" {
  set_time_limit(10m)
  tab = solved_riddle()
  floor = tab.stored(:local, "floor/3")
  tab.click("Pour again")
  drag(tab, [(0, 3), (1, 3)])
  fast_forward(tab)
  for control in ["Pause", "Undo"] { tab.click(control) }
  expect evidence(tab) == solved_clues and tab.stored(:local, "floor/3") == floor
}

test "Undo boxes up spilled eggs after four seconds, but not after six" {
  set_time_limit(10m)
  tab = solved_riddle()
  for (delay, loose, boxed) in [(4s, 0, 300), (6s, 300, 0)] {
    place(tab, "Unpacker", 9, 4)
    wait(delay)
    tab.click("Undo")
    expect ledger(tab) == ["{loose} loose", "{boxed} boxed", "1 leftover"]
    expect evidence(tab) == solved_clues
  }
}

test "a prompt Undo of a change that swept nothing reaches past pouring again" {
  set_time_limit(10m)
  tab = solved_riddle()
  drag(tab, [(0, 3), (1, 3)])
  tab.click("Pour again")
  wait(1s)
  expect evidence(tab) == ["420 lit"]
  tab.click("Undo")
  check_solved(tab)
}

test "Undo remembers 200 steps" {
  set_time_limit(20m)
  tab = open_riddle()
  tab.click("Pause")
  place(tab, "Packer of 4", 2, 0)
  just_the_packer = tab.stored(:local, "floor/3")
  move_to(tab, (0, 0))
  for _ in 0..200 { tab.press("u") }
  for _ in 0..199 { tab.press("ctrl+z") }
  expect tab.stored(:local, "floor/3") != just_the_packer
  tab.click("Undo")
  expect tab.is_disabled("Undo") and tab.stored(:local, "floor/3") == just_the_packer
}

test "clearing the floor is one step of Undo, even under a held drag, and keeps the heap"
    with Heaps = ChosenHeaps { title: "The first basket", totals: [29, 30] } {
  set_time_limit(10m)
  tab = open_barn()
  expect not tab.is_visible("Clear the floor")
  tab.click("Try a puzzle")
  expect tab.is_disabled("Clear the floor")
  place(tab, "Packer of 4", 3, 2)
  drag(tab, [(0, 2), (4, 2)])
  expect evidence_at_rest(tab) == ["18 lit", "4s leave 1"]

  hold(tab, [(4, 3), (5, 3)])
  tab.press_in("Clear the floor", "enter")
  move_to(tab, (6, 3))
  tab.pointer_up()
  expect evidence(tab) == ["70 lit"] and tab.is_disabled("Clear the floor")

  // The key is still heard, though the button that had the focus is now disabled.
  tab.press("ctrl+z")
  expect evidence_at_rest(tab) == ["18 lit", "4s leave 1"]
  for _ in 0..3 { tab.click("Undo") }
  expect tab.is_disabled("Undo") and tab.is_disabled("Clear the floor")
}

test "neither Undo nor a held drag brings one puzzle's bays into another" {
  set_time_limit(10m)
  tab = open_barn()
  tab.type("Puzzle", "7")
  drag(tab, [(0, 2), (0, 1)])
  hold(tab, [(0, 3), (1, 3)])
  tab.type("Puzzle", "3")
  move_to(tab, (1, 4))
  tab.pointer_up()
  expect tab.is_disabled("Undo")

  use_sizes(tab, [4, 7, 3, 5])
  expect evidence_at_rest(tab) == solved_clues
}

// The floor and the clues before a change, and whether that change wiped the board.
data Earlier { floor: Text?, evidence: List<Text>, is_wiped: Bool }

// The first basket's line runs along the middle row. Returns whether it asked for the belts.
fn meddle(tab: BrowserTab, edit rng: Rng) -> Bool {
  (column, kind) = (1 + rng.below(9), rng.below(7))
  match kind {
    0 | 1 | 2 => place(tab, "Packer of {[4, 6, 8, 12][rng.below(4)]}", [3, 8][rng.below(2)], 2)
    3 => place(tab, "Eraser", column, 2)
    4 => drag(tab, [(column, 2), (column, 3), (column + 1, 3)])
    5 if not tab.is_disabled("Clear the floor") => tab.click("Clear the floor")
    6 if tab.is_visible("Lay the belts for me") => {
      tab.click("Lay the belts for me")
      return true
    }
    else => {}
  }

  false
}

fn run_belts(tab: BrowserTab, time: Duration) {
  tab.click("Pause")
  wait(time)
  tab.click("Pause")
}

// The ledger's bar shows roughly where the eggs are, even before they're counted.
fn shares(tab: BrowserTab) -> List<Text?> {
  ["loose", "boxed", "leftover"].map(name => tab.attribute(css(".shares .{name}"), "style"))
}

test "whatever is changed and however the belts run, each Undo brings back its floor and its clues"
    with Heaps = ChosenHeaps { title: "The first basket", totals: [53] } {
  set_time_limit(30m)
  tab = open_barn()
  tab.type("Puzzle", "1")
  use_sizes(tab, [8, 9])
  fast_forward(tab)
  for control in ["Fast", "Pause"] { tab.click(control) }
  var rng = random.new(20), earlier = List<Earlier>(), comebacks = 0
  for round in 0..16 {
    // The later rounds start while the eggs are on their way.
    if round >= 10 {
      tab.click("Pour again")
      run_belts(tab, 500ms * rng.below(5))
    }

    for _ in 0..1 + rng.below(3) {
      (floor, before, bar) = (tab.stored(:local, "floor/1"), evidence(tab), shares(tab))
      if not meddle(tab, edit rng) and tab.stored(:local, "floor/1") == floor { continue }
      is_wiped = evidence(tab).size < before.size
      earlier.push(Earlier { floor, evidence: before, is_wiped })
      if rng.chance(0.4) {
        run_belts(tab, 1s * rng.below(5))
        wait(6s * rng.below(2))
        tab.click("Undo")
        _ = earlier.pop()
        expect (tab.stored(:local, "floor/1"), evidence(tab), shares(tab)) == (floor, before, bar)
      }

      run_belts(tab, 2s * rng.below(4))
    }

    while earlier.pop() is some(step) {
      standing = evidence(tab)
      tab.click("Undo")
      expect tab.stored(:local, "floor/1") == step.floor
      expect evidence(tab) == standing or evidence(tab) == step.evidence
      if step.is_wiped {
        expect evidence(tab) == step.evidence
        comebacks += 1
      }
    }
  }

  expect comebacks >= 5
}
