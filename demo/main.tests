test "borrowing finishes the builds sooner, and loses less" {
  (alone, borrowing) = (builds(false).run(), builds(true).run())
  expect (alone.ticks, alone.capacity.forced_idle) == (61, 116)
  expect (borrowing.ticks, borrowing.capacity.forced_idle) == (40, 36)
}
