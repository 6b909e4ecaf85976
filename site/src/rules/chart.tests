import ./bench { Bench }
import ./samples { any_return, change_at, short_protocol }

test "the chart has the bath that began before it, and runs on past a late finish" {
  var bench = Bench()
  bench.set_leaving_time(9000, 0, 24 * hour)
  id = bench.add("A1", "Kidney", short_protocol())
  for step, at in [0, 1800] { bench.confirm(id, step, at, change_at(at), any_return) }
  bench.set_leaving_time(3000, 4000, 24 * hour)
  day = outlook.of_day(bench, 4000, any_return)
  span = Span.of_day(4000, bench.leaves_at, day.visits, [])
  expect span == Span { start: 2700, end: 9000 }
  expect bars(day.outlooks[0], span).map(bar => "{bar.step.fluid} {bar.start} {bar.end}")
    == ["Osmium 1800 4060", "Water 4060 4720", "Ethanol 4720 9000"]
}
