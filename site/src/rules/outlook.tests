import ./samples { any_return, change_at, short_protocol }

const midnight = 100_000

// The outlook at `now` for a batch that has had its changes at these times.
fn outlook_after(changes: [Time], now: Time, leaves_at: Time) -> Outlook {
  var bench = Bench()
  bench.set_leaving_time(99_999, 0, midnight)
  id = bench.add("A1", "Kidney", short_protocol())
  for step, at in changes { bench.confirm(id, step, at, change_at(at), any_return) }
  bench.set_leaving_time(leaves_at, now, midnight)
  of_day(bench, now, any_return).outlooks[0]
}

test "the stop is the last safe one that can be reached, and not the first" {
  expect outlook_after([], 0, 59).stop is :not_started
  expect outlook_after([], 0, 3839).stop is :reached(Visit { step: 0, end: 60, .. })
  expect outlook_after([], 0, 3840).stop is :reached(Visit { step: 3, end: 3840, .. })
  expect outlook_after([], 0, 4500).stop is :reached(Visit { step: 4, end: 4500, .. })
  expect outlook_after([], 0, 4500).beyond is none
}

test "a batch that can't get further stays, and says how long going on would take" {
  outlook = outlook_after([0], 100, 3000)
  expect outlook.stop is :stays and outlook.beyond?.end == 3780
}

test "a change that ends after its bath's longest stay is told of, to the second" {
  var protocol = short_protocol()
  protocol.steps[0].longest_hours = 1
  var bench = Bench()
  bench.set_leaving_time(99_999, 0, midnight)
  bench.confirm(bench.add("A1", "Kidney", protocol), 0, 0, change_at(0), any_return)
  expect of_day(bench, 3540, any_return).outlooks[0].overstays == []
  expect of_day(bench, 3541, any_return).outlooks[0].overstays
    == [Overstay { step: 0, runs_out: 3600, until: 3601 }]
}

test "a batch that's caught in a stretch runs into overtime" {
  expect outlook_after([0, 1800], 2000, 3000).stop is :overtime(Visit { step: 3, end: 3720, .. })
}
