import shading { vec2 }
import test_tabs { open_tab, wait }
import ./pages {
  color_at, count_along, draw_frame, is_eggshell, is_gold, is_painted, layout_of, open_barn,
}
import ./scene/lattice { Lattice }

with test_tabs

test "the barn has a heap of eggs on its planks" {
  set_time_limit(10m)
  tab = open_barn()
  draw_frame(tab)
  expect count_along(tab, vec2(-3.2, 2.8), vec2(-2, 2.6), is_eggshell) >= 8
  expect count_along(tab, vec2(-4, 0.3), vec2(-1, 0.3), is_eggshell) == 0
}

test "the floor shows its machines, belts and bales" {
  set_time_limit(10m)
  tab = open_barn()
  draw_frame(tab)
  expect is_painted(color_at(tab, vec2(2.1, 4.1)), 0xc9cc52)
  expect is_painted(color_at(tab, vec2(4.08, 3.46)), 0xa9b4bd)
  expect is_painted(color_at(tab, vec2(2.5, 1.4)), 0xd6ab4e)
  expect is_painted(color_at(tab, vec2(8.5, 4.145)), 0xa9b4bd)
  expect is_gold(color_at(tab, vec2(6.5, 2.305)))
}

test "eggs ride the belts, and end up in a stack of cartons" {
  set_time_limit(10m)
  tab = open_barn()
  (belt_top, belt_foot) = (vec2(4.5, 1), vec2(4.5, 2))
  draw_frame(tab)
  expect count_along(tab, belt_top, belt_foot, is_eggshell) == 0
  wait(6s)
  draw_frame(tab)
  expect count_along(tab, belt_top, belt_foot, is_eggshell) >= 8

  wait(30s)
  draw_frame(tab)
  expect count_along(tab, belt_top, belt_foot, is_eggshell) == 0
  expect count_along(tab, vec2(9.1, -0.1), vec2(9.9, 0.5), is_eggshell) >= 3
}

test "the board's lamps go out, but for the true total's" {
  set_time_limit(10m)
  tab = open_barn()
  cells = Lattice(layout_of(tab).board, 100_000)
  draw_frame(tab)
  expect color_at(tab, cells.position(5_000)).r > 100

  wait(40s)
  draw_frame(tab)
  expect color_at(tab, cells.position(5_000)).r < 70
  expect color_at(tab, cells.position(91_234)).r > 180
}

test "a browser with no GPU is told so" {
  expect open_tab("/").is_visible("This page needs a browser with WebGPU.")
}
