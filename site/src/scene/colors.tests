import ../puzzles { puzzles }

test "no puzzle's shelf has two sizes of one color" {
  shelf = puzzles[each(0..puzzles.size)].sizes
  expect Set.of(shelf.map(size => Text(carton_css(size)))).size == shelf.size
  expect shelf.all(size => shelf.count(other => carton_color(other) == carton_color(size)) == 1)
}
