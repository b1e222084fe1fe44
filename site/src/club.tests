// Club night, when the club plays by itself until a person steps in.
import test_tabs { becomes_true, wait }
import ./builder { Builder }
import ./pages {
  count_along, drag, draw_frame, evidence, is_hen_working, layout_of, open_barn, place,
}
import ./scene/lattice { Lattice }

test "the club counts every heap, and in odd rounds only at its second try" {
  round = each(0..8)
  var rng = random.new(round), club = Club(round, edit rng)
  puzzle = club_puzzle(round)
  total = puzzle.draw_total(edit rng)
  var game = Game(plan.bare_floor(puzzle.plan), puzzle.limit, total), hen = Builder(club.first_try)

  for _ in 0..400 {
    var floor = game.floor
    hen.work(edit floor)
    game.rebuild(floor)
    game.tick()
    if club.ponder(edit game) { break }
  }

  expect game.answer() == total
  expect (game.floor == club.first_try) == (round % 2 == 0)
}

test "the club counts a heap by itself, and goes on to another unless a person steps in"
    with test_tabs {
  set_time_limit(40m)
  tab = open_barn()
  cells = Lattice(layout_of(tab).board, 100_000)
  draw_frame(tab)
  expect count_along(
    tab,
    cells.area.top_left + 0.2,
    cells.area.center(),
    color => color.r > color.g,
  ) == 20
  tab.click("Fast")
  expect becomes_true(20s, () => evidence(tab)[0] == "1 lit")

  steps_in = each(false, true)
  if steps_in { drag(tab, [(0, 0), (0, 1)]) }
  wait(10s)
  expect evidence(tab)[0] == if steps_in { "1 lit" } else { "100,000 lit" }
}

test "on club night, even a refused tap takes over" with test_tabs {
  set_time_limit(10m)
  tab = open_barn()
  expect is_hen_working(tab) and not tab.is_visible("Watch the club")
  place(tab, "Packer of 4", 0, 2)
  expect not is_hen_working(tab) and tab.is_visible("Watch the club")
}

test "the key for Undo doesn't stop the club when there's nothing to undo" with test_tabs {
  set_time_limit(10m)
  tab = open_barn()
  tab.press("ctrl+z")
  expect is_hen_working(tab) and not tab.is_visible("Watch the club")
}
