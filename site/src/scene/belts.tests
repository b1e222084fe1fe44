test "a lane runs unbroken from edge to edge, round any bend" (entry: Heading, exit: Heading) {
  if exit == entry.reversed() { return }
  track = Track(hopper, entry, exit)
  start = track.center - track.entry / 2 + track.entry.perpendicular() * 0.2
  end = track.center + track.exit / 2 + track.exit.perpendicular() * 0.2
  expect (track.point(0, 0.2) - start).length() < 0.001
  expect (track.point(1, 0.2) - end).length() < 0.001

  (along, aside) = track.locate(track.point(0.3, 0.2))
  expect abs(along - 0.3) < 0.001 and abs(aside - 0.2) < 0.001
}
