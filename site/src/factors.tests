test spacing_of {
  []          => 1
  [4, 7]      => 28
  [6, 6]      => 6
  [4, 9, 6]   => 36
  [6, 10, 15] => 30
}

// The claims say nothing of a call that overflows, and no list has a wider spacing than this.
test "the spacing of every size at once doesn't overflow" {
  sizes = List.filled_by(29, index => CartonSize(index + 2))
  expect spacing_of(sizes + sizes) == 2_329_089_562_800
}
