// Baths that won't last, in the plan, the warnings and the record. It's Friday 2027-03-05, when
// Standard epoxy's 2:1 resin won't last until Monday.
import test_tabs { BrowserTab, css, open_tab, wait }
import ../rules/samples { friday_at, into_resin, into_rinse, thursday_at }
import ./steps {
  add_batch, click_all, come_back, confirm_covered, download_csv, due_out_of_ethanol, leave_at,
  make_change, on_card, open_record, problem, read_label, standard_bench, table_row, withdraw,
}

with test_tabs

test "a bath that ends after its longest stay is a deviation, with no reason or tick needed" {
  set_time_limit(120s)
  (minutes_over, is_withdrawn) = each((0, false), (1, false), (1, true))
  now = friday_at(14) + minutes_over * 60
  tab = standard_bench(now, "18:00", [("B1", into_resin, thursday_at(14))])
  if is_withdrawn { withdraw(tab, "B1", "Spoiled") } else { make_change(tab, "B1") }
  open_record(tab, "EM-0001")
  detail = "2:1 resin and solvent, with 24 h allowed and 24 h 1 min taken."
  var shown = List<Text>(), rows = List<Text>()
  if minutes_over > 0 {
    shown = ["Held too long, no. 15", detail]
    rows = ["15,Held too long,2027-03-05 14:01:00+00:00,{detail},MK"]
  }

  if is_withdrawn {
    shown.append(["Withdrawn", "Spoiled"])
    rows.push(",Withdrawn,2027-03-05 14:01:00+00:00,Spoiled,MK")
  }

  expect tab.texts(css(".findings b, .findings p")) == shown
  expect download_csv(tab)[29..].join("|") == rows.join("|")
}

test "a batch goes into a bath that won't last only on its way to a safe stop" {
  set_time_limit(120s)
  tab = due_out_of_ethanol("17:00")
  expect tab.texts(css(".back")) == ["Mon 2027-03-08 08:00"]
  expect on_card(tab, "B1", ".where") == "Moulds at 60 °C by 16:47"
  leave_at(tab, "16:30")
  expect tab.texts(css(".where, .why")) == [
    "Stays in 70% ethanol",
    "2:1 resin and solvent won't last until you're back, and there's no time to get past it today.",
  ]
  come_back(tab, "2027-03-06", "09:00")
  expect on_card(tab, "B1", ".where") == "2:1 resin and solvent by 11:34"
  come_back(tab, "2027-03-06", "12:00")
  expect on_card(tab, "B1", ".where") == "2:1 resin and solvent by 13:09"
  expect tab.texts(css(".next .eyebrow")) == ["Next, at 10:35"]
}

fn with_one_in_resin() -> BrowserTab {
  standard_bench(friday_at(9), "12:14", [
    ("B1", into_rinse, thursday_at(14)),
    ("B2", into_resin, thursday_at(14)),
  ])
}

test "a batch in a bath that won't last goes first, or else shows when its stay runs out" {
  set_time_limit(120s)
  tab = with_one_in_resin()
  expect tab.texts(css(".where")) == ["70% ethanol by 11:27", "Moulds at 60 °C by 12:13"]
  expect tab.texts(css(".next .eyebrow")) == ["B2 is due now"]
  is_resting = each(false, true)
  if is_resting {
    click_all(tab, ["More for B2", "Begin no new stretch today"])
  } else {
    leave_at(tab, "12:00")
  }

  expect on_card(tab, "B1", ".where") == "70% ethanol by 11:24"
  expect on_card(tab, "B2", ".stop.late .eyebrow") == "No safe stop before you leave"
  expect on_card(tab, "B2", ".where") == "Its stay in 2:1 resin and solvent runs out at 14:00 today"
  expect on_card(tab, "B2", ".why")
    == "It won't last until an hour after you're back. "
      + if is_resting {
        "You chose to take it no further today."
      } else {
        "Going on to Moulds at 60 °C would take until 12:15."
      }
}

test "nothing calls a bath safe on the way through it, if it won't last" {
  set_time_limit(120s)
  tab = due_out_of_ethanol("17:00")
  tab.click("8 changes to come")
  expect tab.texts(css(".agenda {table_row}"))[5..] == [
    "11:32 B1 2:1 resin and solvent Won't last until you're back.",
    "13:34 B1 Pure resin Begins a stretch that can't be paused.",
    "16:37 B1 Moulds at 60 °C Safe to leave.",
  ]
  expect tab.texts(css(".bar:has(svg)")) == ["70% ethanol", "Moulds at 60 °C"]
  expect tab.count(css(".route .bath:has(svg)")) == 4
  tab.click("Change B1")
  expect tab.texts(css(".commitment")) == [
    "This begins a stretch that can't be paused. It's 6 changes and 2 h 34 min to 2:1 resin and solvent, which won't last until you're back.",
  ]
}

test "she isn't told that she could leave while a batch has no safe stop" {
  set_time_limit(120s)
  tab = standard_bench(friday_at(15), "16:00", [("B1", into_resin, thursday_at(14))])
  notice = "B1 will be left in a bath that won't last until you're back."
  expect tab.texts(css(".verdict, .next p")) == [notice, "No more changes are planned. {notice}"]
  expect on_card(tab, "B1", ".where") == "Its stay in 2:1 resin and solvent ran out at 14:00 today"
  expect tab.count(css(".bar")) == 1 and tab.count(css(".bar.night, .bar svg, .tonight")) == 0
  leave_at(tab, "14:30")
  expect tab.texts(css(".verdict.late")) == ["Your leaving time, 14:30, has passed. {notice}"]
}

test "a stretch that ends late, in a bath that won't last, says both" {
  set_time_limit(120s)
  tab = standard_bench(friday_at(9), "10:00", [("B1", into_resin - 1, friday_at(9))])
  expect tab.texts(css(".verdict, .where, .why")) == [
    "B1 will keep you until 10:32. B1 will be left in a bath that won't last until you're back.",
    "Its stay in 2:1 resin and solvent runs out at Sat 10:32",
    "It won't last until an hour after you're back. It gets there 32 min after you must leave.",
  ]
}

// The warnings for beginning this batch's change now.
fn warnings_for(tab: BrowserTab, label: Str) -> List<Text> {
  tab.click("Change {label}")
  raised = tab.texts(css(".warnings label"))
  tab.click("Not now")
  raised
}

test "a stretch that would leave its batch in a bath that won't last needs a tick" {
  set_time_limit(120s)
  tab = due_out_of_ethanol("17:00")
  expect warnings_for(tab, "B1") == []
  leave_at(tab, "16:30")
  warning = "B1 would be left in a bath that won't last. Its longest stay runs out at Sat 11:34, "
    + "but is needed until an hour after the return at Mon 08:00."
  expect warnings_for(tab, "B1") == [warning]
  tab.click("Change B1")
  read_label(tab, "B1")
  expect problem(tab) == "Tick each warning to go ahead in spite of it."
  tab.click(css(".warnings input"))
  tab.click("Continue")
  confirm_covered(tab)
  come_back(tab, "2027-03-06", "09:00")
  open_record(tab, "EM-0001")
  expect tab.texts(css(".findings p")) == [warning]
}

test "a change is judged by the return that stands when she confirms it" {
  set_time_limit(120s)
  tab = due_out_of_ethanol("16:30")
  come_back(tab, "2027-03-06", "09:00")
  tab.click("Change B1")
  expect tab.count(css(".warnings")) == 0
  read_label(tab, "B1")
  come_back(open_tab("/"), "2027-03-08", "08:00")
  wait(1s)
  confirm_covered(tab)
  expect problem(tab) == "Tick each warning to go ahead in spite of it."
  warning = "B1 would be left in a bath that won't last. Its longest stay runs out at Sat 11:34, "
    + "but is needed until an hour after the return at Mon 08:00."
  expect tab.texts(css(".warnings label")) == [warning]
  tab.click(warning)
  confirm_covered(tab)
  open_record(tab, "EM-0001")
  expect tab.texts(css(".findings b, .findings p")) == ["Warning accepted, no. 10", warning]
}

test "a stretch that would cost another batch its safe stop names it" {
  set_time_limit(120s)
  tab = with_one_in_resin()
  expect warnings_for(tab, "B2") == []
  expect warnings_for(tab, "B1") == [
    "B2 would be left in a bath that won't last. Its longest stay runs out at 14:00, but is needed until an hour after the return at Mon 08:00.",
  ]
  leave_at(tab, "12:00")
  expect warnings_for(tab, "B1") == []
}

test "a batch keeps the longest stay that it was added with" {
  set_time_limit(120s)
  tab = standard_bench(friday_at(9), "10:00", [])
  add_batch(tab, "B1", protocol: "Standard epoxy (illustrative)")
  click_all(tab, ["Protocols", "Edit Standard epoxy"])
  tab.type(css("[aria-label='Bath 15'] .longest input"), "3")
  tab.click("Save protocol")
  tab.click("Bench")
  add_batch(tab, "B2", protocol: "Standard epoxy (illustrative)")
  expect tab.attribute(css("[aria-label='Batch B1'] .bath:nth-child(15)"), "data-tip")
    == "15. 2:1 resin and solvent, 2 h, up to 24 h"
  expect tab.attribute(css("[aria-label='Batch B2'] .bath:nth-child(15)"), "data-tip")
    == "15. 2:1 resin and solvent, 2 h, up to 3 h"
}
