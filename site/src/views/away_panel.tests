import test_tabs { BrowserTab, css, open_tab, wait }
import ./steps { add_break, on_card, problem, real_bench_with }

with test_tabs

fn breaks(tab: BrowserTab) -> List<Text> { tab.texts(css(".away .break")) }

test "a break is refused unless it ends after its start and after now" {
  set_time_limit(120s)
  tab = open_tab("/")
  tab.click("Real bench")
  for (start, end, why) in [
    ("13:00", "12:30", "A break has to end after it starts."),
    ("12:00", "12:00", "A break has to end after it starts."),
    ("08:00", "08:30", "That break is already over."),
    ("12:00", "", "Enter when the break starts and ends."),
  ] {
    add_break(tab, start, end)
    expect problem(tab) == why
    tab.click("Cancel")
  }

  expect breaks(tab) == []
}

test "a break outlasts a reload, belongs to one bench, and is gone the next day" {
  set_time_limit(120s)
  tab = real_bench_with("B1")
  add_break(tab, "12:00", "12:45", name: "Lunch")
  add_break(tab, "08:30", "09:30")
  tab.reload()
  expect breaks(tab) == ["08:30 to 09:30", "Lunch 12:00 to 12:45"]
  expect on_card(tab, "B1", ".countdown") == "30:00 left, until 09:30"
  tab.click("Practice")
  expect breaks(tab) == []
  tab.click("Real bench")
  tab.click("Remove a break (08:30 to 09:30)")
  expect breaks(tab) == ["Lunch 12:00 to 12:45"]
  tab.close()
  wait(24h)
  expect breaks(open_tab("/")) == []
}

test "breaks that two tabs add at once are both kept" {
  set_time_limit(120s)
  (first, second) = (open_tab("/"), open_tab("/"))
  for tab in [first, second] {
    for button in ["Real bench", "Add a break"] { tab.click(button) }
    tab.type("From", "12:00")
    tab.type("Until", "12:45")
  }

  for tab in [first, second] { tab.click("Add the break") }
  expect breaks(first) == ["12:00 to 12:45", "12:00 to 12:45"]
}
