// Each puzzle keeps its floor.
import test_tabs { BrowserTab, wait }
import ./pages { drag, evidence, evidence_at_rest, place }

with test_tabs

const two_clues: List<Text> = ["15 lit", "4s leave 1", "7s leave 0"]

// The one packer of 9 is all that's there, since taking it off leaves nothing to clear.
fn has_just_a_nine(tab: BrowserTab) -> Bool {
  place(tab, "Packer of 9", 2, 2)
  is_bare = tab.is_disabled("Clear the floor")
  tab.click("Undo")
  is_bare
}

test "a line is still there after a look at another puzzle, and after a reload" {
  set_time_limit(20m)
  tab = pages.open_riddle()
  pages.put_sizes(tab, [4, 7])
  place(tab, "Unpacker", 4, 0)
  drag(tab, [(0, 2), (1, 2), (1, 0), (4, 0), (4, 4)])
  pages.draw_riddle_chute(tab)
  expect evidence_at_rest(tab) == two_clues

  tab.type("Puzzle", "2. Market day")
  expect tab.is_disabled("Clear the floor")
  place(tab, "Packer of 9", 2, 2)
  tab.click("Pause")
  tab.type("Puzzle", "3. The old riddle")
  wait(2s)
  expect evidence(tab) == ["420 lit"] and tab.is_disabled("Undo")
  tab.click("Pause")
  expect evidence_at_rest(tab) == two_clues

  tab.reload()
  tab.set_gpu_drawing(false)
  expect tab.value("Puzzle") == "0"
  tab.type("Puzzle", "3. The old riddle")
  expect evidence_at_rest(tab) == two_clues
  tab.type("Puzzle", "2. Market day")
  expect has_just_a_nine(tab)
}
