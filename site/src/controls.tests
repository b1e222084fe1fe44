import test_tabs { css, open_tab }

with test_tabs

test "the help opens at its top on a phone, and tells of Undo and of working out the count" {
  set_time_limit(10m)
  tab = open_tab("/")
  tab.resize(390, 780)
  tab.click("How to play")
  expect tab.bounding_box(css(".help h2")).y > 0
  expect tab.has_text(css(".help"), "Undo brings them back as they were, with your clues.")
  expect tab.texts(css(".help b"))
    == ["Cover the board", "Name the count", "Show a step", "Another heap", "A star, ★,"]
}

test "a size stays chosen in a puzzle that has it, and any other tool gives way to the smallest" {
  tab = open_tab("/")
  chosen = css(".shelf [aria-pressed=true]")
  tab.type("Puzzle", "1. The first basket")
  tab.click("Packer of 9")
  tab.type("Puzzle", "2. Market day")
  expect tab.texts(chosen) == ["9"]
  tab.type("Puzzle", "3. The old riddle")
  expect tab.texts(chosen) == ["2"]
  tab.click("Eraser")
  tab.type("Puzzle", "4. The bakery's order")
  expect tab.texts(chosen) == ["12"]
}
