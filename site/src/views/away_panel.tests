import test_tabs { BrowserTab, css, open_tab, wait }
import ../rules/samples { into_osmium, into_rinse, monday_at }
import ./steps { add_break, leave_at, on_card, problem, real_bench_with, standard_bench }

with test_tabs

fn breaks(tab: BrowserTab) -> List<Text> { tab.texts(css(".away .break")) }

test "a break is refused unless it ends after its start and after now" {
  set_time_limit(120s)
  tab = open_tab("/")
  tab.click("Real bench")
  for (start, end, why) in [
    ("13:00", "12:30", "A break has to end after it starts."),
    ("12:00", "12:00", "A break has to end after it starts."),
    ("08:00", "08:30", "That break is already over."),
    ("12:00", "", "Enter when the break starts and ends."),
  ] {
    add_break(tab, start, end)
    expect problem(tab) == why
    tab.click("Cancel")
  }

  expect breaks(tab) == []
}

test "a break outlasts a reload, belongs to one bench, and is gone the next day" {
  set_time_limit(120s)
  tab = real_bench_with("B1")
  add_break(tab, "12:00", "12:45", name: "Lunch")
  add_break(tab, "08:30", "09:30")
  tab.reload()
  expect breaks(tab) == ["08:30 to 09:30", "Lunch 12:00 to 12:45"]
  expect on_card(tab, "B1", ".countdown") == "30:00 left, until 09:30"
  tab.click("Practice")
  expect breaks(tab) == []
  tab.click("Real bench")
  tab.click("Remove a break (08:30 to 09:30)")
  expect breaks(tab) == ["Lunch 12:00 to 12:45"]
  tab.close()
  wait(24h)
  expect breaks(open_tab("/")) == []
}

test "breaks that two tabs add at once are both kept" {
  set_time_limit(120s)
  (first, second) = (open_tab("/"), open_tab("/"))
  for tab in [first, second] {
    for button in ["Real bench", "Add a break"] { tab.click(button) }
    tab.type("From", "12:00")
    tab.type("Until", "12:45")
  }

  for tab in [first, second] { tab.click("Add the break") }
  expect breaks(first) == ["12:00 to 12:45", "12:00 to 12:45"]
}

// The times of the changes to come.
fn planned(tab: BrowserTab) -> List<Text> {
  tab.click(css(".agenda button[aria-expanded]"))
  times = tab.texts(css(".agenda tbody tr:has(td + td) td:first-child"))
  tab.click(css(".agenda button[aria-expanded]"))
  times
}

test "a bath may run through a break, but a stretch with a change in one waits" {
  set_time_limit(120s)
  tab = standard_bench(monday_at(9), "17:00", [("B1", into_rinse, monday_at(8))])
  expect on_card(tab, "B1", ".where") == "2:1 resin and solvent by 14:08"
  add_break(tab, "12:45", "13:30")
  expect on_card(tab, "B1", ".where") == "2:1 resin and solvent by 14:08"
  tab.click("Remove a break (12:45 to 13:30)")
  add_break(tab, "12:00", "12:45")
  expect planned(tab)[5..7] == ["11:23", "12:45"]
  expect on_card(tab, "B1", ".where") == "2:1 resin and solvent by 15:19"
  leave_at(tab, "15:00")
  expect on_card(tab, "B1", ".where") == "70% ethanol by 11:24"
  expect on_card(tab, "B1", ".why") == "Going on to 2:1 resin and solvent would take until 15:19."
  expect tab.count(css(".interruption")) == 0
  tab.click("Remove a break (12:00 to 12:45)")
  expect on_card(tab, "B1", ".where") == "2:1 resin and solvent by 14:08"
}

test "a stretch that has begun keeps its times, and says when it needs her in a break" {
  set_time_limit(120s)
  tab = standard_bench(monday_at(9), "17:00", [("B1", into_osmium, monday_at(9))])
  add_break(tab, "09:45", "10:30", name: "Meeting")
  expect on_card(tab, "B1", ".countdown") == "1:00:00 left, until 10:00"
  expect planned(tab)[..3] == ["10:00", "10:12", "10:23"]
  expect tab.texts(css(".interruption"))
    == ["B1 needs you at 10:00, during Meeting (09:45 to 10:30), and again at 10:12 and 10:23."]
  tab.close()
  wait(1h)
  later = open_tab("/")
  later.click("Begin the change")
  expect later.count(css(".commitment")) == 1 and later.count(css(".warnings")) == 0
}
