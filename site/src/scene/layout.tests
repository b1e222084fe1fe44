fn are_apart(one: Area, other: Area) -> Bool {
  (one_end, other_end) = (one.top_left + one.size, other.top_left + other.size)
  one_end.x < other.top_left.x
    or other_end.x < one.top_left.x
    or one_end.y < other.top_left.y
    or other_end.y < one.top_left.y
}

test "in any window, the working hides neither the floor nor the board, and moves no square" {
  for twentieths in 6..80 {
    aspect = F32(twentieths) / 20
    places = Layout(aspect, has_working: true)
    expect places.camera == Layout(aspect).camera and places.board.size.y > 2.5
    expect are_apart(places.working, Area { top_left: Vec2.zero(), size: floor_size })
    expect are_apart(places.working, places.board)
  }
}
