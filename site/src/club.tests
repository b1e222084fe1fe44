import ./builder { Builder }

test "the club counts every heap, and in odd rounds only at its second try" {
  round = each(0..8)
  var rng = random.new(round), club = Club(round, edit rng)
  puzzle = club_puzzle(round)
  total = puzzle.draw_total(edit rng)
  var game = Game(plan.bare_floor(puzzle.plan), puzzle.limit, total), hen = Builder(club.first_try)

  for _ in 0..400 {
    var floor = game.floor
    hen.work(edit floor)
    game.rebuild(floor)
    game.tick()
    if club.ponder(edit game) { break }
  }

  expect game.answer() == total
  expect (game.floor == club.first_try) == (round % 2 == 0)
}
