import test_tabs { BrowserTab, css, open_tab, wait }
import ../rules/bench { Bench }
import ../rules/protocol { minute }
import ../rules/samples {
  add_in_osmium, friday_at, into_ethanol, into_osmium, into_rinse, monday_at,
}
import ./steps {
  add_break, bench_storing, click_all, come_back, confirm_covered, due_out_of_ethanol, give_reason,
  leave_at, on_card, open_record, problem, read_label, real_bench_in, real_bench_with,
  reopened_after, standard_bench, table_row,
}

import json

with test_tabs

fn breaks(tab: BrowserTab) -> List<Text> { tab.texts(css(".away .break")) }

test "a break is refused unless it ends after its start and after now" {
  set_time_limit(120s)
  tab = open_tab("/")
  tab.click("Real bench")
  for (start, end, why) in [
    ("13:00", "12:30", "A break has to end after it starts."),
    ("12:00", "12:00", "A break has to end after it starts."),
    ("08:00", "08:30", "That break is already over."),
    ("12:00", "", "Enter when the break starts and ends."),
  ] {
    add_break(tab, start, end)
    expect problem(tab) == why
    tab.click("Cancel")
  }

  expect breaks(tab) == []
}

test "a break after midnight can be entered only once it's that day" {
  set_time_limit(120s)
  tab = due_out_of_ethanol("23:59", now: friday_at(23) + 55 * minute)
  add_break(tab, "00:10", "00:40")
  expect problem(tab) == "That break is already over."
  wait(6m)
  tab.click("Add the break")
  expect breaks(tab) == ["00:10 to 00:40"]
}

test "a break outlasts a reload, belongs to one bench, and is gone the next day" {
  set_time_limit(120s)
  tab = real_bench_with("B1")
  add_break(tab, "12:00", "12:45", name: "Lunch")
  add_break(tab, "08:30", "09:30")
  tab.reload()
  expect breaks(tab) == ["08:30 to 09:30", "Lunch 12:00 to 12:45"]
  expect on_card(tab, "B1", ".countdown") == "30:00 left, until 09:30"
  tab.click("Practice")
  expect breaks(tab) == []
  tab.click("Real bench")
  tab.click("Remove a break (08:30 to 09:30)")
  expect breaks(tab) == ["Lunch 12:00 to 12:45"]
  expect breaks(reopened_after(tab, 24h)) == []
}

test "breaks that two tabs add at once are both kept" {
  set_time_limit(120s)
  (first, second) = (open_tab("/"), open_tab("/"))
  for tab in [first, second] {
    click_all(tab, ["Real bench", "Add a break"])
    tab.type("From", "12:00")
    tab.type("Until", "12:45")
  }

  for tab in [first, second] { tab.click("Add the break") }
  expect breaks(first) == ["12:00 to 12:45", "12:00 to 12:45"]
}

// The times of the changes to come.
fn planned(tab: BrowserTab) -> List<Text> {
  tab.click(css(".agenda button[aria-expanded]"))
  times = tab.texts(css(".agenda {table_row} td:first-child"))
  tab.click(css(".agenda button[aria-expanded]"))
  times
}

test "a bath may run through a break, but a stretch with a change in one waits" {
  set_time_limit(120s)
  tab = standard_bench(monday_at(9), "17:00", [("B1", into_rinse, monday_at(8))])
  expect on_card(tab, "B1", ".where") == "2:1 resin and solvent by 14:08"
  add_break(tab, "12:45", "13:30")
  expect on_card(tab, "B1", ".where") == "2:1 resin and solvent by 14:08"
  tab.click("Remove a break (12:45 to 13:30)")
  add_break(tab, "12:00", "12:45")
  expect planned(tab)[5..7] == ["11:23", "12:45"]
  expect on_card(tab, "B1", ".where") == "2:1 resin and solvent by 15:19"
  leave_at(tab, "15:00")
  expect on_card(tab, "B1", ".where") == "70% ethanol by 11:24"
  expect on_card(tab, "B1", ".why") == "Going on to 2:1 resin and solvent would take until 15:19."
  expect tab.count(css(".interruption")) == 0
  tab.click("Remove a break (12:00 to 12:45)")
  expect on_card(tab, "B1", ".where") == "2:1 resin and solvent by 14:08"
}

test "a stretch that has begun keeps its times, and says when it needs her in a break" {
  set_time_limit(120s)
  tab = standard_bench(monday_at(9), "17:00", [("B1", into_osmium, monday_at(9))])
  add_break(tab, "09:45", "10:30", name: "Meeting")
  expect on_card(tab, "B1", ".countdown") == "1:00:00 left, until 10:00"
  expect planned(tab)[..3] == ["10:00", "10:12", "10:23"]
  expect tab.texts(css(".interruption"))
    == ["B1 needs you at 10:00, during Meeting (09:45 to 10:30), and again at 10:12 and 10:23."]
  later = reopened_after(tab, 1h)
  later.click("Begin the change")
  expect later.count(css(".commitment")) == 1 and later.count(css(".warnings")) == 0
}

test "a break that a stretch runs into needs a tick, which stays on the record" {
  set_time_limit(120s)
  tab = standard_bench(monday_at(11) + 34 * 60, "17:00", [("B1", into_ethanol, monday_at(11))])
  add_break(tab, "12:00", "12:45", name: "Lunch")
  add_break(tab, "13:00", "13:45", name: "Seminar")
  tab.click("Change B1")
  warning = "This vial would need changing at 12:01, during Lunch (12:00 to 12:45)."
  expect tab.texts(css(".warnings label")) == [warning]
  read_label(tab, "B1")
  expect problem(tab) == "Tick each warning to go ahead in spite of it."
  tab.click(css(".warnings input"))
  tab.click("Continue")
  confirm_covered(tab)
  tab.click("Remove Lunch (12:00 to 12:45)")
  tab.reload()
  open_record(tab, "EM-0001")
  expect tab.texts(css(".findings b, .findings p")) == ["Warning accepted, no. 10", warning]
}

test "a ticked warning that lapses before the label is read isn't recorded" {
  set_time_limit(120s)
  tab = due_out_of_ethanol("17:00")
  add_break(tab, "08:30", "09:01", name: "Meeting")
  tab.click("Change B1")
  tab.click("This vial would need changing at 09:00, during Meeting (08:30 to 09:01).")
  wait(70s)
  expect tab.count(css(".warnings")) == 0
  read_label(tab, "B1")
  confirm_covered(tab)
  expect on_card(tab, "B1", ".place b") == "90% ethanol"
  open_record(tab, "EM-0001")
  expect tab.count(css(".findings li")) == 0 and tab.is_visible("None recorded.")
}

test "cutting a bath short needs a tick as well as a reason, if it moves a change into a break" {
  set_time_limit(120s)
  var saved = Bench()
  add_in_osmium(edit saved, "B2", monday_at(9))
  tab = bench_storing(json.encode(saved))
  add_break(tab, "09:08", "09:15")
  wait(3m)
  tab.click("Cut short B2")
  expect tab.texts(css(".warnings label"))
    == ["This vial would need changing at 09:10, during a break (09:08 to 09:15)."]
  read_label(tab, "B2")
  expect problem(tab) == "Give a reason for cutting this bath short."
  give_reason(tab, "Black")
  tab.click("Continue")
  expect problem(tab) == "Tick each warning to go ahead in spite of it."
  tab.click(css(".warnings input"))
  tab.click("Continue")
  confirm_covered(tab)
  expect on_card(tab, "B2", ".place b") == "Water rinse"
}

fn back(tab: BrowserTab) -> Text { tab.texts(css(".away .back")).join(" | ") }

test "she can enter a return that's after her leaving time, on one bench, and clear it" {
  set_time_limit(120s)
  tab = real_bench_with("B1")
  expect back(tab) == "Tue 2027-03-02 08:00" and not tab.is_visible("Clear when I'm back")
  come_back(tab, "2027-03-01", "16:00")
  expect problem(tab) == "Your return has to be after both now and your leaving time."
  tab.click("Cancel")
  come_back(tab, "2027-03-04", "10:15")
  tab.reload()
  expect back(tab) == "Thu 2027-03-04 10:15"
  expect on_card(tab, "B1", ".countdown") == "30:00 left, until 09:30"
  tab.click("Practice")
  expect back(tab) == "Tue 2027-03-02 08:00"
  tab.click("Real bench")
  tab.click("Clear when I'm back")
  expect back(tab) == "Tue 2027-03-02 08:00"
}

// London's clocks go forward on Sunday 2027-03-28.
test "she's back at 08:00 by the device's clock, even if that changes at the weekend" {
  tab = real_bench_in("Europe/London", 25 * 24h)
  expect back(tab) == "Mon 2027-03-29 08:00"
}

test "a break with a long name fits a phone, and so does its warning" {
  set_time_limit(120s)
  tab = standard_bench(monday_at(9), "17:00", [("B1", into_osmium, monday_at(9))])
  tab.resize(360, 740)
  add_break(tab, "09:10", "10:30", name: "Seminar".repeat(12))
  expect tab.count(css(".interruption")) == 1 and not tab.overflows_horizontally(css("html"))
  tab.click("Cut short B1")
  expect tab.count(css(".warnings")) == 1 and not tab.overflows_horizontally(css("dialog"))
}
