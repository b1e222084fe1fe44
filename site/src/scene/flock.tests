import ../field { CartonSize }
import ../helpers { run_until_still, small_game }

test "the hens cheer a win and a clue, but not a count that wins nothing" {
  (sizes, is_won, cheers) = each(
    ([CartonSize(8), 9], true, [true, true, false]),
    ([CartonSize(4), 9], false, [true, false, false]),
    ([CartonSize(10), 12], false, [false, false, false]),
  )
  var game = small_game(53, sizes)
  run_until_still(edit game)
  expect [F32(0.5), 5, 8].map(age => delight_at(game.field, is_won, age) > 0) == cheers
}
