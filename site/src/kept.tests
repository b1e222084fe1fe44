// Each puzzle keeps its floor.
import random { Rng }
import test_tabs { BrowserTab, open_tab, wait }
import ./advice { advise }
import ./floor { Floor }
import ./game { Game }
import ./grid { Heading, Spot, hopper }
import ./pages { advice_shown, drag, evidence, evidence_at_rest, place }
import ./plan
import ./puzzles { Puzzle, puzzles }

with test_tabs

const two_clues: List<Text> = ["15 lit", "4s leave 1", "7s leave 0"]

// The one packer of 9 is all that's there, since taking it off leaves nothing to clear.
fn has_just_a_nine(tab: BrowserTab) -> Bool {
  place(tab, "Packer of 9", 2, 2)
  is_bare = tab.is_disabled("Clear the floor")
  tab.click("Undo")
  is_bare
}

test "a line is still there after a look at another puzzle, and after a reload" {
  set_time_limit(20m)
  tab = pages.open_riddle()
  pages.put_sizes(tab, [4, 7])
  place(tab, "Unpacker", 4, 0)
  drag(tab, [(0, 2), (1, 2), (1, 0), (4, 0), (4, 4)])
  pages.draw_riddle_chute(tab)
  expect evidence_at_rest(tab) == two_clues

  tab.type("Puzzle", "2. Market day")
  expect tab.is_disabled("Clear the floor")
  place(tab, "Packer of 9", 2, 2)
  tab.click("Pause")
  tab.type("Puzzle", "3. The old riddle")
  wait(2s)
  expect evidence(tab) == ["420 lit"] and tab.is_disabled("Undo")
  tab.click("Pause")
  expect evidence_at_rest(tab) == two_clues

  tab.reload()
  tab.set_gpu_drawing(false)
  expect tab.value("Puzzle") == "0"
  tab.type("Puzzle", "3. The old riddle")
  expect evidence_at_rest(tab) == two_clues
  tab.type("Puzzle", "2. Market day")
  expect has_just_a_nine(tab)
}

const arrows: List<Text> = ["right", "down", "left", "up"]

// A person at the keyboard, who remembers the floors that Undo would go back through.
data Player { tab: BrowserTab, at: Spot = hopper, earlier: List<Floor> = [] }

// The puzzle list keeps its keys to itself.
fn Player.press(self, key: Str) { @tab.press_in("Eraser", key) }

fn Player.walk_to(edit self, goal: Spot) {
  while @at != goal {
    heading = grid.heading_toward(@at, goal)
    @press(arrows[Int(heading)])
    @at = grid.neighbor(@at, heading) else panic("the goal is off the floor")
  }
}

// Makes a drawn change on the page, and the same one in `floor`.
fn Player.meddle(edit self, edit floor: Floor, puzzle: Puzzle, edit rng: Rng) {
  before = copy floor
  match rng.below(10) {
    0 => {
      floor = @earlier.pop() else return
      return @tab.click("Undo")
    }
    1 => {
      @tab.click("Lay the belts for me")
      @earlier.push(before)
      floor = floor.packers_only()
      return
    }
    2 => {
      floor = plan.bare_floor(puzzle.plan)
      if floor != before { @tab.click("Clear the floor") }
    }
    3 => {
      @press("backspace")
      floor.erase(@at)
    }
    4 => {
      @press("u")
      floor.place(@at, if floor.tiles[@at].machine == :unpacker { :belt } else { :unpacker })
    }
    5 | 6 => {
      @walk_to(floor.bays()[rng.below(2)])
      size = puzzle.sizes[rng.below(puzzle.sizes.size)]
      if floor.tiles[@at].machine == :packer(size) { return }
      @tab.click("Packer of {size}")
      @press("t")
      floor.place(@at, :packer(size))
    }
    else => {
      heading = Heading.all[rng.below(4)]
      @press("shift+{arrows[Int(heading)]}")
      floor.link(@at, heading)
      @at = grid.neighbor(@at, heading) else @at
    }
  }

  if floor != before { @earlier.push(before) }
}

fn saved_floors(tab: BrowserTab) -> List<Floor> {
  List.filled_by(puzzles.size, index => {
    text = tab.stored(:local, "floor/{index + 1}") else return plan.bare_floor(puzzles[index].plan)
    json.try_decode<Floor>(text) else panic("a saved floor can't be read")
  })
}

// A change saves the whole floor, so it also shows what the puzzle came back with.
test "whatever two tabs build, and in whichever puzzles, each puzzle has just its own floor" {
  set_time_limit(10m)
  var rng = random.new(each(0..24)), floors = puzzles.map(puzzle => plan.bare_floor(puzzle.plan))
  var players = [Player { tab: open_tab("/") }, Player { tab: open_tab("/") }]

  // With only three puzzles, the tabs often come back to one.
  visited = rng.sample(List.filled_by(puzzles.size, index => index), 3)
  for _ in 0..4 {
    open = rng.sample(visited, 2)
    for turn in 0..2 {
      edit player = players[turn]
      if rng.chance(0.3) {
        player.tab.reload()
        player.at = hopper
      }

      // Nothing that's built on club night is kept anywhere.
      player.tab.type("Puzzle", "0")
      player.press("u")
      player.tab.type("Puzzle", "{open[turn] + 1}")
      player.earlier.clear()

      (floor, limit) = (floors[open[turn]], puzzles[open[turn]].limit)
      expect evidence(player.tab) == ["{limit.with_commas()} lit"]
      expect player.tab.is_disabled("Undo")
      expect advice_shown(player.tab) == advise(Game(floor, limit, limit)).text
    }

    for _ in 0..12 {
      turn = rng.below(2)
      players[turn].meddle(edit floors[open[turn]], puzzles[open[turn]], edit rng)
      expect saved_floors(players[turn].tab) == floors
    }
  }
}
