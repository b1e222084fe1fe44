// Each puzzle keeps its floor.
import random { Rng }
import test_tabs { BrowserTab, css, open_tab, wait }
import ./advice { advise }
import ./floor { Floor }
import ./field { CartonSize }
import ./game { Game }
import ./grid { Heading, Spot, hopper }
import ./pages {
  advice_shown, drag, draw_riddle_chute, evidence, evidence_at_rest, open_riddle, place, put_sizes,
  solved_advice, solved_clues, ticked, use_sizes,
}
import ./plan
import ./puzzles { Puzzle, puzzles }

with test_tabs

const two_clues: List<Text> = ["15 lit", "4s leave 1", "7s leave 0"]

// The one packer of 9 is all that's there, since taking it off leaves nothing to clear.
fn has_just_a_nine(tab: BrowserTab) -> Bool {
  place(tab, "Packer of 9", 2, 2)
  is_bare = tab.is_disabled("Clear the floor")
  tab.click("Undo")
  is_bare
}

test "a line is still there after a look at another puzzle, and after a reload" {
  set_time_limit(20m)
  tab = open_riddle()
  put_sizes(tab, [4, 7])
  place(tab, "Unpacker", 4, 0)
  drag(tab, [(0, 2), (1, 2), (1, 0), (4, 0), (4, 4)])
  draw_riddle_chute(tab)
  expect evidence_at_rest(tab) == two_clues

  tab.type("Puzzle", "2. Market day")
  expect tab.is_disabled("Clear the floor")
  place(tab, "Packer of 9", 2, 2)
  tab.click("Pause")
  tab.type("Puzzle", "3. The old riddle")
  wait(2s)
  expect evidence(tab) == ["420 lit"] and tab.is_disabled("Undo")
  tab.click("Pause")
  expect evidence_at_rest(tab) == two_clues

  tab.reload()
  tab.set_gpu_drawing(false)
  expect tab.value("Puzzle") == "0"
  tab.type("Puzzle", "3. The old riddle")
  expect evidence_at_rest(tab) == two_clues
  tab.type("Puzzle", "2. Market day")
  expect has_just_a_nine(tab)
}

test "what the hen had laid is kept, and so is a floor that's been cleared" {
  set_time_limit(20m)
  tab = open_riddle()
  use_sizes(tab, [4, 7, 3, 5])
  wait(2s)
  tab.type("Puzzle", "2. Market day")
  wait(2s)
  expect tab.is_disabled("Clear the floor")

  // She had got one square past the first packer.
  tab.type("Puzzle", "3. The old riddle")
  expect evidence_at_rest(tab) == ["105 lit", "4s leave 1"]
  expect advice_shown(tab) == "Run the belt on through packer 7."
  expect saved_floors(tab)[2].route(hopper) == [hopper, 23, 12, 1, 2, 3]

  tab.click("Lay the belts for me")
  expect evidence_at_rest(tab) == solved_clues
  expect advice_shown(tab) == solved_advice
  expect ticked(tab) == ["3. The old riddle ✓"] and tab.is_visible("Next puzzle")

  tab.click("Clear the floor")
  expect evidence(tab) == ["420 lit"] and tab.is_disabled("Clear the floor")
  expect ticked(tab) == ["3. The old riddle ✓"]
  tab.click("Undo")
  expect evidence_at_rest(tab) == solved_clues

  tab.click("Clear the floor")
  tab.reload()
  tab.type("Puzzle", "3")
  expect tab.is_disabled("Clear the floor") and ticked(tab) == ["3. The old riddle ✓"]
}

fn with_packer(number: Int, spot: Spot, size: CartonSize) -> Text {
  var floor = plan.bare_floor(puzzles[number - 1].plan)
  floor.place(spot, :packer(size))
  json.encode(floor)
}

test "a floor that can't be used costs no tick and no other floor" {
  set_time_limit(10m)
  tab = test_tabs.open_blank_tab()
  tab.store(:local, "solved", `{"numbers":[1,3]}`)
  tab.visit("/")
  both: List<Text> = ["1. The first basket ✓", "3. The old riddle ✓"]
  expect ticked(tab) == both
  for number in 1..=7 {
    tab.type("Puzzle", "{number}")
    expect tab.is_disabled("Clear the floor")
  }

  nine = with_packer(2, 24, 9)
  tab.store(:local, "floor/2", nine)
  for text in [with_packer(3, 2, 9), nine, "\{"] {
    tab.store(:local, "floor/3", text)
    tab.reload()
    tab.type("Puzzle", "3")
    expect tab.is_disabled("Clear the floor")
    tab.type("Puzzle", "2")
    expect has_just_a_nine(tab) and ticked(tab) == both
  }
}

test "a tab that only looks at a puzzle doesn't save over another's work" {
  (idle, busy) = (open_tab("/"), open_tab("/"))
  for tab in [idle, busy] { tab.type("Puzzle", "3") }
  busy.press_in("Eraser", "shift+right")
  idle.press_in("Eraser", "backspace")
  for number in ["2", "3"] { idle.type("Puzzle", number) }
  expect advice_shown(idle).starts_with("Pick a carton size")
}

test "asking for the belts is the later change, even before the hen has laid any" {
  (asking, busy) = (open_tab("/"), open_tab("/"))
  for tab in [asking, busy] { tab.type("Puzzle", "3") }
  busy.press_in("Eraser", "shift+right")
  expect saved_floors(busy)[2].route(hopper) == [hopper, 23]
  asking.click("Lay the belts for me")
  expect saved_floors(busy)[2].route(hopper) == [hopper] and not asking.is_disabled("Undo")
}

test "a floor that the browser won't save outlasts a change of puzzle, and there's one notice" {
  tab = open_tab("/")
  tab.type("Puzzle", "3")
  tab.set_storage_full(true)
  for key in ["shift+right", "shift+up"] { tab.press_in("Eraser", key) }
  expect tab.is_visible("This browser won't save the floor, so a reload will lose it.")
  expect tab.count(css(".toast")) == 1

  for number in ["2", "3"] { tab.type("Puzzle", number) }
  tab.set_storage_full(false)
  tab.press_in("Eraser", "shift+up")
  expect saved_floors(tab)[2].route(hopper) == [hopper, 23, 12, 1]
  for number in ["2", "3"] { tab.type("Puzzle", number) }
  tab.press_in("Eraser", "shift+right")
  expect saved_floors(tab)[2].route(hopper) == [hopper, 23, 12, 1, 2]
}

const arrows: List<Text> = ["right", "down", "left", "up"]

// A person at the keyboard, who remembers the floors that Undo would go back through.
data Player { tab: BrowserTab, at: Spot = hopper, earlier: List<Floor> = [] }

// The puzzle list keeps its keys to itself.
fn Player.press(self, key: Str) { @tab.press_in("Eraser", key) }

fn Player.walk_to(edit self, goal: Spot) {
  while @at != goal {
    heading = grid.heading_toward(@at, goal)
    @press(arrows[Int(heading)])
    @at = grid.neighbor(@at, heading) else panic("the goal is off the floor")
  }
}

// Makes a drawn change on the page, and the same one in `floor`.
fn Player.meddle(edit self, edit floor: Floor, puzzle: Puzzle, edit rng: Rng) {
  before = copy floor
  match rng.below(10) {
    0 => {
      floor = @earlier.pop() else return
      return @tab.click("Undo")
    }
    1 => {
      @tab.click("Lay the belts for me")
      @earlier.push(before)
      floor = floor.packers_only()
      return
    }
    2 => {
      floor = plan.bare_floor(puzzle.plan)
      if floor != before { @tab.click("Clear the floor") }
    }
    3 => {
      @press("backspace")
      floor.erase(@at)
    }
    4 => {
      @press("u")
      floor.place(@at, if floor.tiles[@at].machine == :unpacker { :belt } else { :unpacker })
    }
    5 | 6 => {
      @walk_to(floor.bays()[rng.below(2)])
      size = puzzle.sizes[rng.below(puzzle.sizes.size)]
      if floor.tiles[@at].machine == :packer(size) { return }
      @tab.click("Packer of {size}")
      @press("t")
      floor.place(@at, :packer(size))
    }
    else => {
      heading = Heading.all[rng.below(4)]
      @press("shift+{arrows[Int(heading)]}")
      floor.link(@at, heading)
      @at = grid.neighbor(@at, heading) else @at
    }
  }

  if floor != before { @earlier.push(before) }
}

fn saved_floors(tab: BrowserTab) -> List<Floor> {
  List.filled_by(puzzles.size, index => {
    text = tab.stored(:local, "floor/{index + 1}") else return plan.bare_floor(puzzles[index].plan)
    json.try_decode<Floor>(text) else panic("a saved floor can't be read")
  })
}

// A change saves the whole floor, so it also shows what the puzzle came back with.
test "whatever two tabs build, and in whichever puzzles, each puzzle has just its own floor" {
  set_time_limit(10m)
  var rng = random.new(each(0..24)), floors = puzzles.map(puzzle => plan.bare_floor(puzzle.plan))
  var players = [Player { tab: open_tab("/") }, Player { tab: open_tab("/") }]

  // With only three puzzles, the tabs often come back to one.
  visited = rng.sample(List.filled_by(puzzles.size, index => index), 3)
  for _ in 0..4 {
    open = rng.sample(visited, 2)
    for turn in 0..2 {
      edit player = players[turn]
      if rng.chance(0.3) {
        player.tab.reload()
        player.at = hopper
      }

      // Nothing that's built on club night is kept anywhere.
      player.tab.type("Puzzle", "0")
      player.press("u")
      player.tab.type("Puzzle", "{open[turn] + 1}")
      player.earlier.clear()

      (floor, limit) = (floors[open[turn]], puzzles[open[turn]].limit)
      expect evidence(player.tab) == ["{limit.with_commas()} lit"]
      expect player.tab.is_disabled("Undo")
      expect advice_shown(player.tab) == advise(Game(floor, limit, limit)).text
    }

    for _ in 0..12 {
      turn = rng.below(2)
      players[turn].meddle(edit floors[open[turn]], puzzles[open[turn]], edit rng)
      expect saved_floors(players[turn].tab) == floors
    }
  }
}
