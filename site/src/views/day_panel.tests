import test_tabs { BrowserTab, css, wait }
import ./steps { add_batch, make_change, on_card, real_bench_in, real_bench_with, reopened_after }

with test_tabs

const advice =
  "If you're staying on, you can enter a later time. Otherwise, set tomorrow's when you're back."

// Monday at 17:05:00, with a leaving time of 17:00. B1 was started at 09:00, and then changed after
// each of these baths.
fn after_leaving_time(baths: [Duration]) -> BrowserTab {
  var tab = real_bench_with("B1", protocol: "Standard epoxy (illustrative)"), left = 8h + 5m
  for bath in baths {
    tab = reopened_after(tab, bath)
    make_change(tab, "B1")
    left -= bath
  }

  reopened_after(tab, left)
}

// B1 has been in Buffer rinse 2 since 15:00.
fn safe_after_leaving_time() -> BrowserTab { after_leaving_time([5h + 50m, 10m]) }

fn offers(tab: BrowserTab) -> List<Text> { tab.texts(css(".day button")) }

test "when her leaving time passes, she isn't offered a night at the bench" {
  set_time_limit(120s)
  tab = safe_after_leaving_time()
  expect tab.texts(css(".clock")) == ["17:05:00"]
  expect offers(tab) == []
  expect on_card(tab, "B1", ".where") == "Stays in Buffer rinse 2"
  expect not tab.is_visible("B1 is due now")
  tab.click("Change B1")
  expect tab.texts(css(".warnings label"))
    == ["B1 wouldn't be safe to leave until 19:29, 2 h 29 min after the leaving time of 17:00."]
}

test "with every batch safe, nothing asks for a time before she goes" {
  set_time_limit(120s)
  tab = safe_after_leaving_time()
  add_batch(tab, "B2")
  expect tab.texts(css(".verdict"))
    == ["Your leaving time, 17:00, has passed. No batch is in a bath that can't be left."]
  expect tab.is_visible(advice) and tab.count(css(".verdict.asks")) == 0
  expect tab.texts(css(".next h2, .next p")) == [
    "Nothing more before you leave",
    "Every batch that has been started is in a bath where it can stay overnight.",
  ]
  expect tab.texts(css(".where, .why")) == [
    "Stays in Buffer rinse 2",
    "Going on to 70% ethanol would take until 19:29.",
    "None, so don't start it",
    "Going on to 2.5% glutaraldehyde would take until 17:07.",
  ]
}

test "she can stay on by entering a later time" {
  set_time_limit(120s)
  tab = safe_after_leaving_time()
  steps.leave_at(tab, "20:00")
  expect on_card(tab, "B1", ".where") == "70% ethanol by 19:29"
  expect tab.is_visible("B1 is due now")
  tab.click("Change B1")
  expect tab.count(css(".commitment")) == 1 and tab.count(css(".warnings")) == 0
}

test "an evening shift can leave at 01:00, which moves no countdown" {
  set_time_limit(120s)
  tab = safe_after_leaving_time()
  steps.leave_at(tab, "01:00")
  expect on_card(tab, "B1", ".where") == "Stays in Buffer rinse 2"
  tab.click("Leave at 01:00 tomorrow")
  expect on_card(tab, "B1", ".where") == "2:1 resin and solvent by 22:13"
  expect on_card(tab, "B1", ".countdown") == "Ready since 15:10"
}

test "a time tomorrow is offered once it's exactly 12 hours away" {
  set_time_limit(120s)
  tab = safe_after_leaving_time()
  steps.leave_at(tab, "05:05")
  expect offers(tab) == ["Leave at 05:05 tomorrow"] and not tab.is_visible(advice)
  steps.leave_at(tab, "05:06")
  expect offers(tab) == []
  wait(59s)
  expect tab.texts(css(".clock")) == ["17:05:59"] and offers(tab) == []
  wait(1s)
  tab.click("Leave at 05:06 tomorrow")
  expect tab.texts(css(".time-left")) == ["12 h until Tue 05:06"]
}

test "if she sets nothing, the next morning offers yesterday's time for today" {
  set_time_limit(120s)
  tab = reopened_after(safe_after_leaving_time(), 14h + 55m)
  expect tab.texts(css(".clock")) == ["08:00:00"]
  expect on_card(tab, "B1", ".where") == "Stays in Buffer rinse 2"
  expect not tab.is_visible(advice) and tab.count(css(".verdict.asks")) == 1
  tab.click("Leave at 17:00 today")
  expect on_card(tab, "B1", ".where") == "2:1 resin and solvent by 13:08"
}

test "if she's still there after midnight, she isn't offered a night at the bench either" {
  set_time_limit(120s)
  evening = real_bench_with("B1")
  steps.leave_at(evening, "23:30")
  tab = reopened_after(evening, 15h + 5m)
  expect tab.texts(css(".clock")) == ["00:05:00"]
  expect offers(tab) == [] and tab.is_visible(advice)
  expect tab.texts(css(".next h2")) == ["Nothing more before you leave"]
}

// B1 went into 50% ethanol at 17:00.
test "a stretch that keeps her late brings no offer for tomorrow" {
  set_time_limit(120s)
  tab = after_leaving_time([5h, 10m, 10m, 1h, 10m, 10m, 80m])
  expect tab.texts(css(".verdict"))
    == ["Your leaving time, 17:00, has passed. You can't leave until 17:11."]
  expect offers(tab) == [] and tab.is_visible(advice)
}

test "a typed time is today's, even 16 hours off" {
  set_time_limit(120s)
  tab = reopened_after(safe_after_leaving_time(), 12h + 55m)
  steps.leave_at(tab, "22:00")
  expect tab.texts(css(".time-left")) == ["16 h until 22:00"]
  expect on_card(tab, "B1", ".where") == "Moulds at 60 °C by 16:21"
}

// London's clocks go forward early on Sunday 2027-03-28, so that night is an hour short.
test "the 12 hours are real ones when the clocks change" {
  tab = real_bench_in("Europe/London", 26 * 24h + 8h + 5m)
  steps.leave_at(tab, "06:06")
  expect tab.texts(css(".clock")) == ["17:05:00"] and offers(tab) == []
  steps.leave_at(tab, "06:05")
  tab.click("Leave at 06:05 tomorrow")
  expect tab.texts(css(".time-left")) == ["12 h until Sun 06:05"]
}

// Nuuk's clocks skip from 23:00 to midnight on Saturday 2027-03-27, which puts 23:30 on Sunday.
test "a typed time that falls on a later date is held to the limit too" {
  tab = real_bench_in("America/Nuuk", 26 * 24h + 2h)
  steps.leave_at(tab, "23:30")
  expect tab.is_visible("A leaving time tomorrow can be at most 12 hours away.")
  expect tab.is_visible("Enter when you must leave, to see how far each batch can get.")
}
