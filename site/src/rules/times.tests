import messages

with Intl = messages.English {}

// Monday 2027-03-01, at 09:00 in UTC.
const nine = 1_803_891_600

test "lengths of time" {
  expect [0, 245, 3600, 172_799].map(countdown) == ["0:00", "4:05", "1:00:00", "47:59:59"]
  expect [0, 59, 3605, 5400].map(exact) == ["0 s", "59 s", "1 h 5 s", "1 h 30 min"]
  expect [1, 60, 3541].map(rough) == ["1 min", "1 min", "1 h"]
}

test "a time names its day unless that's today" {
  expect stamp(nine + 307) == "2027-03-01 09:05:07"
  expect near(nine + 15 * hour - 1, nine) == "23:59"
  expect near(nine + 15 * hour, nine) == "Tue 00:00"
  expect near(nine - 7 * day, nine) == "2027-02-22 09:00"
  expect near(nine + 7 * day, nine) == "2027-03-08 09:00"
  expect on_day(nine, o_clock(8, 30), days_later: 1) == nine + day - 30 * minute
}

test "a finish is rounded up" {
  expect done_by(nine, nine) == "09:00" and done_by(nine + 1, nine) == "09:01"
}
