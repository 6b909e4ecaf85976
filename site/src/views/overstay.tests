// Tuesday 2027-03-02, when the plan keeps a batch in 2:1 resin past its longest stay.
import test_tabs { BrowserTab, css, wait }
import ../rules/bench { Bench }
import ../rules/protocol { Time, minute }
import ../rules/samples { add_standard, into_ethanol, into_resin, monday_at }
import ./steps {
  add_break, bench_storing, click_all, confirm_covered, leave_at, on_card, open_record, read_label,
  reopened_after, standard_bench, wait_with_no_tab,
}

import json

with test_tabs

const resin = "Its stay in 2:1 resin and solvent"

// It's 09:00, and she has a break from 12:00 to 14:00.
fn in_resin_since(entered: Time) -> BrowserTab {
  tab = standard_bench(monday_at(24 + 9), "17:00", [("B1", into_resin, entered)])
  add_break(tab, "12:00", "14:00")
  tab
}

// What B1's card, the panel for the next change and B1's dialog say. The dialog is left open.
fn said_of_stay(tab: BrowserTab) -> List<Text> {
  tab.click("Change B1")
  [".batch", ".next", "dialog"].map(place => tab.texts(css("{place} .overstay")).join(" | "))
}

test "she's told in time that a break would keep a batch past its longest stay" {
  set_time_limit(120s)
  tab = in_resin_since(monday_at(10) + 30 * minute)
  expect tab.texts(css(".next .eyebrow")) == ["Next, at 11:00"]
  expect on_card(tab, "B1", ".where") == "Moulds at 60 °C by 14:13"
  told = "{resin} runs out at 10:30, and the plan keeps it there until 11:03."
  expect said_of_stay(tab) == [told, told, told]

  click_all(tab, ["Not now", "Remove a break (12:00 to 14:00)"])
  expect tab.texts(css(".next .eyebrow")) == ["B1 is due now"]
  expect said_of_stay(tab) == ["", "", ""]
}

test "a stay that has run out is told of, with no tick and nothing more on the record" {
  set_time_limit(120s)
  tab = reopened_after(in_resin_since(monday_at(10) + 30 * minute), 2h)
  told = "{resin} ran out at 10:30, and the plan keeps it there until 11:03."
  expect said_of_stay(tab) == [told, told, told]
  read_label(tab, "B1")
  expect tab.texts(css("dialog .overstay")) == [told]
  confirm_covered(tab)
  expect tab.count(css(".overstay")) == 0
  open_record(tab, "EM-0001")
  expect tab.texts(css(".findings b")) == ["Held too long, no. 15"]
}

test "nothing is said of a change that ends just as the stay does" {
  set_time_limit(120s)
  (minutes, told) =
    each((3, Text("")), (2, "{resin} runs out at 11:02, and the plan keeps it there until 11:03."))

  expect said_of_stay(in_resin_since(monday_at(11) + minutes * minute)) == [told, told, told]
}

test "batches that would wait too long for her hands say so, each on its own card" {
  set_time_limit(120s)
  tab = standard_bench(monday_at(24 + 9), "17:00", [
    ("B1", into_resin, monday_at(9) + 5 * minute),
    ("B2", into_resin, monday_at(9) + 6 * minute),
    ("B3", into_resin, monday_at(9) + 7 * minute),
  ])
  expect tab.texts(css(".where"))
    == ["12:13", "12:26", "12:40"].map(at => "Moulds at 60 °C by {at}")
  expect ["B1", "B2", "B3"].map(label => on_card(tab, label, ".overstay")) == [
    "",
    "{resin} runs out at 09:06, and the plan keeps it there until 09:16.",
    "{resin} runs out at 09:07, and the plan keeps it there until 09:30.",
  ]
  expect tab.texts(css(".next .eyebrow, .next .overstay")) == ["B1 is due now"]
}

test "the card tells of a bath that the batch has yet to enter" {
  set_time_limit(120s)
  var saved = Bench()
  add_standard(edit saved, "B1", into_ethanol, monday_at(14))
  wait_with_no_tab(24h)
  tab = bench_storing(json.encode(saved).replace(`"longest_hours":24`, `"longest_hours":3`))
  leave_at(tab, "19:00")
  add_break(tab, "16:30", "18:00")
  tab.click("Change B1")
  read_label(tab, "B1")
  wait(1m)
  confirm_covered(tab)
  expect on_card(tab, "B1", ".where") == "Moulds at 60 °C by 18:13"
  expect on_card(tab, "B1", ".overstay")
    == "{resin} would run out at 14:34, and the plan keeps it there until 15:03."
  tab.click("Cut short B1")
  expect tab.count(css(".next .overstay, dialog .overstay")) == 0
}
