// The page as a whole: a puzzle from start to finish, and a browser whose GPU fails it.
import shading { vec2 }
import test_tabs { open_tab, wait }
import ./pages {
  advice_shown, blue_of_fours, color_at, drag, draw_frame, evidence, evidence_at_rest, fast_forward,
  is_gold, is_painted, layout_of, ledger, open_riddle, place, solved_advice, solved_ledger,
  start_riddle, ticked,
}
import ./scene/lattice { Lattice }

with test_tabs

// This is the example in README.md.
test "the riddle can be played through, from the first packer to its tick" {
  set_time_limit(10m)
  tab = open_riddle()
  place(tab, "Packer of 4", 2, 0)
  place(tab, "Packer of 7", 4, 3)
  place(tab, "Unpacker", 4, 0)
  drag(tab, [(0, 2), (1, 2), (1, 0), (4, 0), (4, 4)])
  expect evidence_at_rest(tab) == ["105 lit", "4s leave 1"]
  expect advice_shown(tab)
    == "Packer 7 needs the whole heap, and packer 4 left 1 egg over. Drag a second belt out of packer 4, to bring its leftovers."

  drag(tab, [(2, 0), (2, 1), (4, 1)])
  expect evidence_at_rest(tab) == ["15 lit", "4s leave 1", "7s leave 0"]

  place(tab, "Packer of 3", 8, 0)
  place(tab, "Packer of 5", 10, 3)
  tab.click("Lay the belts for me")
  fast_forward(tab)
  expect advice_shown(tab) == solved_advice
  expect ticked(tab) == ["3. The old riddle ✓"]
}

test "the hen lays the belts round a person's packers, and the riddle comes out" {
  set_time_limit(10m)
  tab = start_riddle(7)
  place(tab, "Packer of 3", 8, 0)
  place(tab, "Packer of 5", 10, 3)
  tab.click("Lay the belts for me")
  fast_forward(tab)
  expect tab.is_visible(solved_advice)
  expect ledger(tab) == solved_ledger

  // Each packer has its rosette, the total is written large, and a white hen has the empty nest.
  wait(10s)
  draw_frame(tab)
  expect [vec2(2.97, -0.22), vec2(4.97, 2.78), vec2(10.97, 2.78)].all(
    at => is_gold(color_at(tab, at))
  )
  cells = Lattice(layout_of(tab).board, 420)
  expect not is_gold(color_at(tab, vec2(2.98, -0.06))) and is_gold(color_at(tab, vec2(4.97, 2.94)))
  zero = vec2(cells.position(301).x - 2.38, cells.area.center().y)
  expect is_gold(color_at(tab, zero + vec2(0.23, 0))) and not is_gold(color_at(tab, zero))
  expect color_at(tab, vec2(-2.26, 2.76)).b > 220

  tab.click("Next puzzle")
  expect evidence(tab) == ["8,000 lit"]
  tab.reload()
  expect ticked(tab) == ["3. The old riddle ✓"]
}

test "the game goes on from where it was when a lost GPU comes back" {
  set_time_limit(10m)
  tab = start_riddle(7)
  fast_forward(tab)
  tab.lose_gpu()
  wait(8s)
  draw_frame(tab)
  expect evidence(tab)[0] == "105 lit"
  expect is_painted(color_at(tab, vec2(2.1, 0.1)), blue_of_fours)
}

test "a browser with no GPU is told so" {
  expect open_tab("/").is_visible("This page needs a browser with WebGPU.")
}
