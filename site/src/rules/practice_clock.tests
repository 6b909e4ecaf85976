const fast_clock = PracticeClock { real_ms: 5000, shown_ms: 100_000, speed: :fast }

test "a fast clock gains a minute each second, until it slows" {
  expect fast_clock.read(15_000) == 700
  slowing = fast_clock.paced(5000, :fast, 220)
  expect [6000, 7000, 8000, 15_000].map(ms => slowing.read(ms)) == [160, 220, 221, 228]
  expect not slowing.is_slowed(219) and slowing.is_slowed(220)
}

test "a paused clock stays put, but can be skipped forward" {
  paused = fast_clock.paced(6000, :paused, 0)
  expect paused.read(99_000) == 160
  expect paused.skipped_to(7000, 500).read(99_000) == 500
  expect paused.skipped_to(7000, 10).read(99_000) == 160
}
