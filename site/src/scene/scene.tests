// What the picture shows, read from its pixels.
import test_tabs { becomes_true, wait }
import ../heaps { Heaps }
import ../pages {
  ChosenHeaps, advice_shown, blue_of_fours, color_at, count_along, drag, draw_frame,
  draw_riddle_chute, evidence, fast_forward, is_eggshell, is_gold, is_painted, layout_of, ledger,
  open_barn, place, point_at, start_riddle, ticked, use_sizes,
}

with test_tabs

const steel = 0xa9b4bd

test "the barn shows its heap and bales, and the belts and machines that are built" {
  set_time_limit(10m)
  tab = start_riddle(5)
  draw_riddle_chute(tab)
  draw_frame(tab)
  expect count_along(tab, vec2(-2.9, 3), vec2(-2.1, 2.9), is_eggshell) >= 8
  expect count_along(tab, vec2(-4, 1.3), vec2(-1, 1.3), is_eggshell) == 0
  expect is_painted(color_at(tab, vec2(2.1, 0.1)), blue_of_fours)
  expect is_painted(color_at(tab, vec2(4.08, 0.46)), steel)
  expect is_painted(color_at(tab, vec2(2.5, 2.4)), 0xd6ab4e)
  expect is_painted(color_at(tab, vec2(4.145, 2.5)), steel)
  expect is_gold(color_at(tab, vec2(3.5, 1.305)))
}

test "eggs ride the belts, and end up in a stack of cartons" {
  set_time_limit(10m)
  tab = start_riddle(5)
  (belt_top, belt_foot) = (vec2(4.5, 1.5), vec2(4.5, 2.5))
  (nest_side, by_hen) = (vec2(-3.1, 3.15), vec2(-2.75, 3.15))
  wait(8s)
  draw_frame(tab)
  expect count_along(tab, nest_side, by_hen, is_eggshell) >= 8
  expect count_along(tab, belt_top, belt_foot, is_eggshell) >= 8
  expect count_along(tab, vec2(3.1, 0.33), vec2(4, 0.33), color => is_painted(color, blue_of_fours))
    >= 8

  fast_forward(tab)
  draw_frame(tab)
  expect count_along(tab, belt_top, belt_foot, is_eggshell) == 0
  expect count_along(tab, nest_side, by_hen, is_eggshell) == 0
  expect count_along(tab, vec2(5.1, 4.1), vec2(5.9, 4.7), is_eggshell) >= 3
}

test "eggs leap into the hopper and pile up where a belt ends, while the hens look on" {
  set_time_limit(10m)
  tab = open_barn()
  tab.type("Puzzle", "4. The bakery's order")
  drag(tab, [(0, 2), (0, 4)])
  wait(10s)
  draw_frame(tab)
  expect count_along(tab, vec2(-0.5, 1.1), vec2(-0.2, 2.1), is_eggshell) >= 3
  expect count_along(tab, vec2(0.9, 4.5), vec2(1, 4.75), is_eggshell) >= 3
  expect is_gold(color_at(tab, vec2(7.5, 0.5)))

  // The gray hen is the only thing along the foot of the wall that's more blue than red.
  places = layout_of(tab)
  left = vec2(places.board.top_left.x + places.board.size.x * 0.72, places.wall_foot - 0.08)
  expect count_along(tab, left, left + vec2(3.2, 0), color => color.b > color.r) > 0
}

test "the board's lamps go out where they disagree with a remainder" {
  set_time_limit(10m)
  tab = open_barn()
  tab.type("Puzzle", "4. The bakery's order")
  cells = Lattice(layout_of(tab).board, 8_000)
  lamps = List.filled_by(20, index => cells.position(F32(1_001 + index)))
  draw_frame(tab)
  expect lamps.map(lamp => color_at(tab, lamp)).all(color => color.r > 130)

  place(tab, "Packer of 20", 3, 4)
  drag(tab, [(0, 2), (1, 2), (1, 4), (4, 4)])
  fast_forward(tab)
  draw_frame(tab)
  colors = lamps.map(lamp => color_at(tab, lamp))
  expect colors.count(color => color.r > 190) == 1 and colors.count(color => color.r < 100) == 19

  // The lens opens to the right of the lit lamp, and has that total in gold at its middle.
  lit = colors.find_where(color => color.r > 190) else panic("no lamp is lit")
  point_at(tab, lamps[lit])
  draw_frame(tab)
  expect advice_shown(tab).contains("{(1_001 + lit).with_commas()} is lit")
  top = vec2(lamps[lit].x + 1.56, cells.area.top_left.y)
  expect count_along(tab, top, top + vec2(0, cells.area.size.y), is_gold) is 2 | 3
}

test "on the largest board, the true total's lamp burns on through five clues"
    with Heaps = ChosenHeaps { title: "Only small cartons", totals: [77_777] } {
  set_time_limit(40m)
  tab = open_barn()
  tab.type("Puzzle", "7. Only small cartons")
  use_sizes(tab, [7, 8, 11, 13, 15])
  tab.click("Fast")
  cells = Lattice(layout_of(tab).board, 100_000)

  // Each rival is lit until that clue. After it, some light may still spill from a lamp nearby.
  for (lit, rival) in [
    ("14,285", 77_780), ("1,785", 77_784), ("163", 77_833), ("12", 78_393), ("1", 85_785),
  ] {
    expect becomes_true(20s, () => evidence(tab)[0] == "{lit} lit")
    tab.click("Pause")
    wait(2s)
    draw_frame(tab)
    expect color_at(tab, cells.position(77_777)).r > 190
    expect color_at(tab, cells.position(F32(rival))).r < 140
    tab.click("Pause")
  }

  expect ticked(tab) == ["7. Only small cartons ✓"] and tab.is_visible("Back to club night")
}

test "an edit can be erased and undone, and a packer is refused outside a bay" {
  set_time_limit(10m)
  tab = start_riddle(5)
  place(tab, "Eraser", 2, 0)
  draw_frame(tab)
  expect not is_painted(color_at(tab, vec2(2.1, 0.1)), blue_of_fours)
  tab.click("Undo")
  draw_frame(tab)
  expect is_painted(color_at(tab, vec2(2.1, 0.1)), blue_of_fours)

  place(tab, "Packer of 7", 0, 0)
  expect tab.is_visible("A packer needs one of the steel bays.")
}

test "one egg left over holds back the second clue, until a chute brings it" {
  set_time_limit(10m)
  tab = start_riddle(7)
  expect evidence(tab)[0] == "420 lit"
  fast_forward(tab)
  expect evidence(tab) == ["105 lit", "4s leave 1"]
  expect advice_shown(tab).contains("Packer 7 needs the whole heap, and packer 4 left 1 egg over.")
  draw_frame(tab)
  expect is_eggshell(color_at(tab, vec2(2.36, 0.42)))
  expect not is_eggshell(color_at(tab, vec2(2.64, 0.42)))
  expect count_along(tab, vec2(2.5, 1.1), vec2(2.5, 1.35), color => color.b > 200) > 0

  draw_riddle_chute(tab)
  wait(6s)
  draw_frame(tab)
  expect evidence(tab) == ["15 lit", "4s leave 1", "7s leave 0"]
  expect ledger(tab) == ["loose", "boxed", "leftover"]

  cells = Lattice(layout_of(tab).board, 420)
  for (total, is_lit) in [(301, true), (273, true), (302, false), (305, false), (308, false)] {
    above_number = cells.position(F32(total)) - vec2(0, cells.cell.y * 0.36)
    expect is_gold(color_at(tab, above_number)) == is_lit
  }
}
