// What solves a puzzle, and what earns its tick or its star.
import json
import test_tabs { BrowserTab, becomes_true, css }
import ./advice { advise }
import ./field { CartonSize, Total }
import ./game { Game }
import ./heaps { Heaps }
import ./helpers { run_until_still }
import ./plan
import ./puzzles { puzzles }
import ./pages {
  ChosenHeaps, advice_shown, confetti_falls, evidence, fast_forward, ledger, let_hen_finish,
  open_barn, open_riddle, place, put_sizes, send, show_steps, solved_advice, solved_ledger, steps,
  ticked, use_sizes,
}

const fours_and_sixes = "The heap has exactly 301 eggs, but 4 and 6 share the factor 2. Swap one of them to solve the puzzle."

fn finished_line(number: Int, sizes: [CartonSize], total: Total) -> Game {
  puzzle = puzzles[number - 1]
  var game = Game(plan.built_floor(puzzle.plan, sizes), puzzle.limit, total)
  run_until_still(edit game)
  game
}

fn earns_tick(game: Game) -> Bool {
  var ticks = Solved {}
  ticks.mark(1, game.field)
  not ticks.numbers.is_empty()
}

test "at the county fair, a lucky heap doesn't make up for a shared factor" {
  lucky = finished_line(5, [11, 13, 14, 18], 15_000)
  expect lucky.field.lit == [15_000] and not earns_tick(lucky)
  expect advise(lucky).text
    == "The heap has exactly 15,000 eggs, but 14 and 18 share the factor 2. Swap one of them to solve the puzzle."

  unlucky = finished_line(5, [11, 13, 14, 18], 20_000)
  expect unlucky.field.lit == [1_982, 20_000] and not earns_tick(unlucky)
  expect advise(unlucky).text
    == "14 and 18 share the factor 2, so the same leftovers come round every 18,018 eggs. Swap one of them."
}

test "the pair that's named is the first to share a factor along the line" {
  expect advise(finished_line(5, [10, 9, 21, 22], 25_000)).text.starts_with("9 and 21 share")
  expect advise(finished_line(5, [10, 27, 21, 22], 15_000)).text.contains("but 27 and 21 share")
}

test "sizes that share no factor solve a puzzle on a lucky heap" {
  lucky = finished_line(7, [7, 9, 10, 11, 13], 50_000)
  expect lucky.field.lit == [50_000] and earns_tick(lucky)
  expect advise(lucky).text == "One total is left lit. The heap has exactly 50,000 eggs!"
  expect not earns_tick(finished_line(7, [7, 9, 10, 11, 13], 95_000))
}

// Hurries on to the last clue.
fn ends_in_confetti(tab: BrowserTab) -> Bool {
  tab.click("Fast")
  expect becomes_true(20s, () => evidence(tab)[0] == "1 lit")
  tab.click("Fast")
  confetti_falls(tab, 3.25)
}

test "sizes that share a factor count the riddle's heap, but don't solve it" with test_tabs {
  set_time_limit(20m)
  tab = open_riddle()
  use_sizes(tab, [4, 7, 6, 5])
  expect not ends_in_confetti(tab)
  expect evidence(tab) == ["1 lit", "4s leave 1", "7s leave 0", "6s leave 1", "5s leave 1"]
  expect ticked(tab).is_empty() and not tab.is_visible("Next puzzle")
  expect advice_shown(tab) == fours_and_sixes
  expect ledger(tab) == solved_ledger

  place(tab, "Packer of 3", 8, 0)
  expect ends_in_confetti(tab)
  expect advice_shown(tab) == solved_advice
  expect ticked(tab) == ["3. The old riddle ✓"] and tab.is_visible("Next puzzle")

  place(tab, "Packer of 6", 8, 0)
  fast_forward(tab)
  expect advice_shown(tab) == fours_and_sixes
  expect ticked(tab) == ["3. The old riddle ✓"] and not tab.is_visible("Next puzzle")
}

test "on club night, one lit total is enough, whatever the sizes"
    with test_tabs, Heaps = ChosenHeaps { title: "Club night", totals: [77_777, 77_777] } {
  set_time_limit(40m)
  tab = open_barn()
  let_hen_finish(tab)
  put_sizes(tab, [26, 27, 28, 29])
  expect ends_in_confetti(tab)
  expect evidence(tab) == ["1 lit", "26s leave 11", "27s leave 17", "28s leave 21", "29s leave 28"]
  expect advice_shown(tab) == "One total is left lit. The heap has exactly 77,777 eggs!"
  expect ticked(tab).is_empty()
}

test "a glimpse of the board or a step costs that heap its star, and a star stays"
    with test_tabs, Heaps = ChosenHeaps { title: "The first basket", totals: [53, 29, 63, 40] } {
  set_time_limit(20m)
  tab = open_barn()
  tab.type("Puzzle", "1")
  use_sizes(tab, [8, 9])
  expect becomes_true(30s, () => tab.texts(css(".clue")) == ["8s leave 5"])
  tab.click("Cover the board")
  tab.click("Pour again")
  fast_forward(tab)
  send(tab, "53")
  expect ticked(tab) == ["1. The first basket ✓"]

  tab.click("Another heap")
  fast_forward(tab)
  show_steps(tab, 1)
  expect steps(tab) == ["8s leave 5: start at 5, and count in 8s."]
  tab.click("Pour again")
  expect steps(tab).is_empty()
  fast_forward(tab)
  send(tab, "29")
  expect tab.is_visible("Next puzzle") and ticked(tab) == ["1. The first basket ✓"]

  tab.click("Another heap")
  fast_forward(tab)
  send(tab, "63")
  expect ticked(tab) == ["1. The first basket ★"]

  tab.click("Cover the board")
  tab.click("Another heap")
  fast_forward(tab)
  expect tab.is_visible("Next puzzle") and ticked(tab) == ["1. The first basket ★"]
}

test "what was saved before there were stars is still there, and the switch is off" with test_tabs {
  tab = test_tabs.open_blank_tab()
  tab.store(:local, "solved", `{"numbers":[1,3]}`)
  floor = plan.built_floor(puzzles[2].plan, [4, 7, 3, 5])
  tab.store(:local, "floor/3", json.encode(floor))
  tab.visit("/")
  controls = ["Cover the board", "Name the count", "Show a step", "Another heap"]
  expect not controls.any(control => tab.is_visible(control))

  tab.type("Puzzle", "3")
  expect ticked(tab) == ["1. The first basket ✓", "3. The old riddle ✓"]
  expect advice_shown(tab) == "The heap is ready to pour."
  expect not tab.is_checked("Cover the board") and not tab.is_visible("Name the count")
  tab.click("Cover the board")
  expect controls.all(control => tab.is_visible(control))

  // A tab of the old page saves just its ticks.
  tab.store(:local, "starred", `{"numbers":[3]}`)
  tab.store(:local, "solved", `{"numbers":[1,3,2]}`)
  expect ticked(tab) == ["1. The first basket ✓", "2. Market day ✓", "3. The old riddle ★"]
}
