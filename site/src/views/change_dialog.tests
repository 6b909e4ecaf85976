import test_tabs { BrowserTab, css, open_tab, wait }
import ../rules/bench { Bench }
import ../rules/protocol { minute }
import ../rules/samples { add_in_osmium, monday_at }
import ./steps {
  add_batch, bench_storing, confirm_covered, give_reason, labels_on_bench, leave_at, make_change,
  on_card, open_record, problem, read_label, real_bench_with, relabel, reopened_after,
}

import json

with test_tabs

test "a bath's time starts at the confirmation, and stays true while the tab is hidden or closed" {
  set_time_limit(120s)
  tab = open_tab("/")
  wait(1m)
  tab.click("Change K41")
  expect tab.texts(css(".fluids")) == ["1% osmium tetroxide → Water rinse 1 for 10 min"]
  read_label(tab, "k41")
  expect tab.texts(css(".instructions p")) == [
    "Draw off the 1% osmium tetroxide, leaving enough to cover the tissue. Add Water rinse 1 at once.",
    "The spent osmium goes in its own waste.",
  ]
  wait(1m)
  confirm_covered(tab)
  expect on_card(tab, "K41", ".countdown") == "10:00 left, until 10:42"
  expect on_card(tab, "N17", ".countdown") == "2:00 left, until 10:34"
  tab.hide()
  wait(2m)
  tab.show()
  expect on_card(tab, "K41", ".countdown") == "8:00 left, until 10:42"
  expect on_card(reopened_after(tab, 1h), "K41", ".countdown") == "+52:00 over, due 10:42"
}

test "each check has to be passed" {
  tab = open_tab("/")
  tab.click("Cut short K41")
  tab.click("Continue")
  expect problem(tab) == "Enter the label that's on the vial."
  read_label(tab, "N17")
  expect problem(tab) == "Wrong vial. That's N17, another batch on the bench. Put it back."
  read_label(tab, "K14")
  expect problem(tab) == "That isn't this batch's label. Check which vial you're holding."
  give_reason(tab, "  ")
  read_label(tab, "K41")
  expect problem(tab) == "Give a reason for cutting this bath short."
  give_reason(tab, "Already black")
  tab.click("Continue")
  tab.click("Confirm and start the timer")
  expect problem(tab) == "Say whether the tissue stayed covered."
  tab.click("No, it was exposed")
  tab.click("Confirm and start the timer")
  expect problem(tab) == "Write down what happened."
  tab.type("Done by", " ")
  confirm_covered(tab)
  expect problem(tab) == "Give your name or initials."
}

test "a change that's given up records nothing, and its checks start afresh" {
  tab = open_tab("/")
  wait(45s)
  tab.click("Change K41")
  read_label(tab, "K41")
  tab.press("escape")
  expect on_card(tab, "K41", ".place b") == "1% osmium tetroxide"
  tab.click("Change K41")
  expect tab.value(css("input.reading")) == ""
}

// H23's two rinses would take from 10:30 to 10:42, and K41 is due at 10:30:45.
test "she's warned of a late finish and a clash before the stretch begins" {
  tab = open_tab("/")
  leave_at(tab, "10:40")
  tab.click("Cut short H23")
  late = "H23 wouldn't be safe to leave until 10:42, 2 min after the leaving time of 10:40."
  clash = "This vial and K41 would both need changing at 10:30."
  expect tab.texts(css(".commitment")) == [
    "This begins a stretch that can't be paused. It's 2 changes and 12 min to the next safe stop, Buffer rinse 2.",
  ]
  expect tab.texts(css(".warnings label")) == [
    late,
    "K41 wouldn't be safe to leave until 11:53, 1 h 13 min after the leaving time of 10:40.",
    clash,
  ]
  give_reason(tab, "Thin sample")
  tab.click(late)
  tab.click(clash)
  read_label(tab, "H23")
  expect problem(tab) == "Tick each warning to go ahead in spite of it."
  tab.click(css(".warnings label", showing: "K41 wouldn't"))
  tab.click("Continue")
  confirm_covered(tab)
  expect on_card(tab, "H23", ".stop .eyebrow") == "No safe stop before you leave"
}

test "clashes with two batches need a tick each" {
  set_time_limit(120s)
  tab = real_bench_with("A1", protocol: "Acrylic for immunolabelling (illustrative)")
  for label in ["A2", "A3"] {
    add_batch(tab, label, protocol: "Acrylic for immunolabelling (illustrative)")
  }

  first = "This vial and A1 would both need changing at 10:00."
  second = "This vial and A2 would both need changing at 10:01."
  tab.click("Start A2")
  tab.click(first)
  read_label(tab, "A2")
  confirm_covered(tab)

  tab.click("Start A3")
  tab.click(first)
  expect tab.is_checked(first) and not tab.is_checked(second)
  read_label(tab, "A3")
  expect problem(tab) == "Tick each warning to go ahead in spite of it."
  tab.click(second)
  tab.click(first)
  expect tab.is_checked(second) and not tab.is_checked(first)
  tab.click(first)
  tab.click("Continue")
  confirm_covered(tab)
  open_record(tab, "EM-0003")
  expect tab.texts(css(".findings p")) == [first, second]
}

test "a warning that arises while she dawdles has to be accepted too" {
  set_time_limit(120s)
  tab = open_tab("/")
  wait(45s)
  make_change(tab, "K41")
  wait(1m)
  leave_at(tab, "10:44")
  tab.click("Cut short H23")
  give_reason(tab, "Thin sample")
  read_label(tab, "H23")
  expect tab.count(css(".warnings")) == 0
  wait(90s)
  confirm_covered(tab)
  expect tab.count(css(".warnings label")) == 1
  expect problem(tab) == "Tick each warning to go ahead in spite of it."
}

// From the confirmation, the fixative and the quench take 75 minutes, and their changes 2.
test "a warning goes on the record as it stood when she confirmed" {
  set_time_limit(120s)
  tab = real_bench_with("B1")
  add_batch(tab, "A1", protocol: "Acrylic for immunolabelling (illustrative)")
  leave_at(tab, "10:18")
  tab.click("Start A1")
  tab.click("A1 wouldn't be safe to leave until 10:19, 1 min after the leaving time of 10:18.")
  read_label(tab, "A1")
  wait(4m)
  at_last = "A1 wouldn't be safe to leave until 10:21, 3 min after the leaving time of 10:18."
  expect tab.is_checked(at_last)
  confirm_covered(tab)
  open_record(tab, "EM-0002")
  expect tab.texts(css(".findings p")) == [at_last]
}

test "two tabs can't record one change twice, and keep each other's changes" {
  (first, second) = (open_tab("/"), open_tab("/"))
  first.click("+10 min")
  for tab in [first, second] {
    tab.click("Change K41")
    read_label(tab, "K41")
  }

  confirm_covered(first)
  expect second.is_visible("This batch has just been dealt with in another tab.")
  second.click("Close")
  make_change(second, "N17")
  expect first.texts(css(".place b"))[..2] == ["Water rinse 1", "100% ethanol 1"]
}

// A1's next changes take from 10:00 to 10:01, and from 10:16 to 10:17.
test "a clash comes with the time at which there would be none" {
  tab = real_bench_with("B1")
  for label in ["A1", "A2"] {
    add_batch(tab, label, protocol: "Acrylic for immunolabelling (illustrative)")
  }

  make_change(tab, "A1", verb: "Start")
  tab.click("Start A2")
  expect tab.texts(css(".warnings label, .advice")) == [
    "This vial and A1 would both need changing at 10:00.",
    "The plan has room for this at 09:01, if you wait.",
  ]
  wait(1m)
  expect tab.count(css(".warnings, .advice")) == 0
}

// It's 09:00. B2 went into osmium at 08:50, and needs her from 09:10 to 09:12. B1 has just gone in.
fn two_in_osmium() -> BrowserTab {
  var bench = Bench()
  add_in_osmium(edit bench, "B1", monday_at(9))
  add_in_osmium(edit bench, "B2", monday_at(9) - 10 * minute)
  bench.set_leaving_time(monday_at(17), monday_at(9), monday_at(24))
  bench_storing(json.encode(bench))
}

fn record_of(tab: BrowserTab, run: Str) -> List<Text> {
  open_record(tab, run)
  shown = tab.texts(css(".sheet"))
  tab.click("Bench")
  shown
}

// B1's rinse would begin at 09:05, and its change into ethanol would take from 09:10 to 09:11.
test "cutting a bath short in mid-stretch warns of a clash before the vial is opened" {
  set_time_limit(120s)
  tab = two_in_osmium()
  other_record = record_of(tab, "EM-0002")
  wait(3m)
  tab.click("Cut short B1")
  clash = "This vial and B2 would both need changing at 09:10."
  expect tab.texts(css(".warnings label")) == [clash]
  give_reason(tab, "Already black")
  read_label(tab, "B1")
  expect problem(tab) == "Tick each warning to go ahead in spite of it."
  give_reason(tab, "")
  tab.click(clash)
  tab.click("Continue")
  expect problem(tab) == "Give a reason for cutting this bath short."
  give_reason(tab, "Already black")
  tab.click("Continue")
  wait(2m)
  confirm_covered(tab)

  expect record_of(tab, "EM-0002") == other_record
  open_record(tab, "EM-0001")
  expect tab.texts(css(".findings li")) == [
    "Cut short, no. 3 1% osmium tetroxide, by 15 min. Reason: Already black 2027-03-01 09:05:00, MK",
    "Warning accepted, no. 4 {clash} 2027-03-01 09:05:00, MK",
  ]
}

test "a new warning has the other vial's new label, and a recorded one keeps its words" {
  set_time_limit(120s)
  tab = two_in_osmium()
  wait(1m)
  relabel(tab, "B2", "R5")
  wait(2m)
  tab.click("Cut short B1")
  clash = "This vial and R5 would both need changing at 09:10."
  expect tab.texts(css(".warnings label")) == [clash]
  give_reason(tab, "Already black")
  tab.click(clash)
  read_label(tab, "B1")
  confirm_covered(tab)
  recorded = record_of(tab, "EM-0001")
  expect recorded[0].contains(clash)
  relabel(tab, "R5", "R6")
  expect labels_on_bench(tab) == ["B1", "R6"]
  expect record_of(tab, "EM-0001") == recorded
}

test "a tick stays with its batch when another tab relabels it, and doesn't pass to another" {
  set_time_limit(120s)
  (tab, other) = (open_tab("/"), open_tab("/"))
  leave_at(tab, "10:40")
  tab.click("Cut short H23")
  tab.click(css(".warnings label", showing: "H23 wouldn't"))
  relabel(other, "H23", "R5")
  relabel(other, "K41", "H23")
  warnings = [
    "R5 wouldn't be safe to leave until 10:42, 2 min after the leaving time of 10:40.",
    "H23 wouldn't be safe to leave until 11:53, 1 h 13 min after the leaving time of 10:40.",
    "This vial and H23 would both need changing at 10:30.",
  ]
  expect warnings.map(warning => tab.is_checked(warning)) == [true, false, false]
  for warning in warnings[1..] { tab.click(warning) }
  give_reason(tab, "Thin sample")
  read_label(tab, "R5")
  relabel(other, "H23", "R6")
  confirm_covered(tab)
  open_record(tab, "PRACTICE-0004")
  expect tab.texts(css(".findings p")).filter(text => text.contains(" would"))
    == warnings.map(warning => warning.replace("H23", "R6"))
}

test "a vial that another tab relabels after its check is checked again" {
  (tab, other) = (open_tab("/"), open_tab("/"))
  tab.click("+10 min")
  tab.click("Change K41")
  read_label(tab, "K41")
  relabel(other, "K41", "S27")
  expect tab.is_visible("This vial has just been relabelled in another tab, so check it again.")
  read_label(tab, "K41")
  expect problem(tab) == "That isn't this batch's label. Check which vial you're holding."
  read_label(tab, "S27")
  confirm_covered(tab)
  expect on_card(other, "S27", ".place b") == "Water rinse 1"
}

test "in mid-stretch there's no warning if the rest is clear, or if the change is due" {
  set_time_limit(120s)
  tab = two_in_osmium()
  wait(1m)
  tab.click("Cut short B1")
  read_label(tab, "B1")
  expect problem(tab) == "Give a reason for cutting this bath short."
  expect tab.count(css(".warnings")) == 0
  later = reopened_after(tab, 19m)
  later.click("Change B1")
  expect later.count(css(".warnings, .early")) == 0
  read_label(later, "B1")
  confirm_covered(later)
  expect on_card(later, "B1", ".place b") == "Water rinse"
}
