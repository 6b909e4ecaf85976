import ./outlook

test "the practice morning needs no excuses, and its batches stop in different places" {
  back_at = 21 * hour + 30 * minute
  bench = Practice(0, back_at, 0).bench
  expect bench.batches.all((_, batch) => batch.changes.all(change => change.accepted.is_empty()))
  stops = outlook.of_day(bench, 0, back_at).outlooks
    .map(one => one.batch.protocol.steps[one.changes_by_tonight() - 1].fluid)
  expect stops
    == ["2:1 resin and solvent", "2:1 resin and solvent", "Pure acrylic 1", "70% ethanol"]
}
