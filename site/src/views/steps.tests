// What a technician does again and again, for the page tests to share.
import test_tabs { BrowserTab, css, open_blank_tab, open_tab, role, wait }
import ../rules/bench { Bench }
import ../rules/protocol { Time, hour }
import ../rules/samples { add_standard, friday_at, into_ethanol, monday_at, thursday_at }

import json

// A table's rows, without any that's just one cell across it.
pub const table_row = "tbody tr:has(td + td)"

pub fn click_all(tab: BrowserTab, buttons: [Text]) {
  for button in buttons { tab.click(button) }
}

// An open tab follows the clock four times a second, which is slow to simulate. With it closed,
// hours pass at once.
pub fn reopened_after(tab: BrowserTab, time: Duration) -> BrowserTab {
  tab.close()
  wait(time)
  open_tab("/")
}

// A test begins at 09:00 on Monday 2027-03-01, and this moves it on. A plain `wait` before the
// test's first tab would be counted twice, so this opens one and closes it.
pub fn wait_with_no_tab(time: Duration) {
  open_tab("/").close()
  wait(time)
}

pub fn leave_at(tab: BrowserTab, time: Str) {
  tab.type("I must leave at", time)
  tab.press("enter")
}

pub fn add_break(tab: BrowserTab, start: Str, end: Str, name: Str = "") {
  tab.click(role(:button, "Add a break"))
  tab.type("From", start)
  tab.type("Until", end)
  tab.type("Name (optional)", name)
  tab.click("Add the break")
}

pub fn come_back(tab: BrowserTab, date: Str, time: Str) {
  tab.click("Change when I'm back")
  tab.type("Date", date)
  tab.type("Time", time)
  tab.click("Set my return")
}

pub fn read_label(tab: BrowserTab, label: Str) {
  tab.type(css("input.reading"), label)
  tab.press("enter")
}

// A barcode scanner types a label and Enter, wherever the focus is.
pub fn scan(tab: BrowserTab, label: Str) {
  for char in label.chars {
    tab.press(match char {
      ' ' => Text("space")
      '\t' => "tab"
      else => "{char}"
    })
  }

  tab.press("enter")
}

pub fn give_reason(tab: BrowserTab, reason: Str) { tab.type(css(".early input"), reason) }

pub fn confirm_covered(tab: BrowserTab) {
  tab.click("Yes, throughout")
  tab.click(css("dialog .primary"))
}

// Makes a whole change that needs no reason and has no warning.
pub fn make_change(tab: BrowserTab, label: Str, verb: Str = "Change") {
  tab.click("{verb} {label}")
  read_label(tab, label)
  confirm_covered(tab)
}

// MK puts the batch into its first bath.
pub fn start_batch(tab: BrowserTab, label: Str) {
  tab.click("Start {label}")
  read_label(tab, label)
  tab.type("Done by", "MK")
  confirm_covered(tab)
}

pub fn labels_on_bench(tab: BrowserTab) -> List<Text> { tab.texts(css(".batch h3 .vial-label")) }

// The text of one part of a batch's card.
pub fn on_card(tab: BrowserTab, label: Str, part: Str) -> Text {
  tab.texts(css("[aria-label='Batch {label}'] {part}")).join(" | ")
}

pub fn problem(tab: BrowserTab) -> Text { tab.texts(css(".problem")).join(" | ") }

// All that shows, with each field's text and each tick, and what Practice has saved.
pub fn state_of(tab: BrowserTab) -> (Text, Text?) { (tab.screen(), tab.stored(:local, "practice")) }

pub fn add_batch(tab: BrowserTab, label: Str, protocol: Str = "Rapid biopsy (illustrative)") {
  tab.click(role(:button, "Add a batch"))
  tab.type("Vial label", label)
  tab.type("Specimen", "Liver")
  tab.type("Protocol", protocol)
  tab.click("Put it on the bench")
}

// The real bench at 09:00 on Monday 2027-03-01, with a batch just put into its fixative.
pub fn real_bench_with(label: Str, protocol: Str = "Rapid biopsy (illustrative)") -> BrowserTab {
  tab = open_tab("/")
  tab.click("Real bench")
  leave_at(tab, "17:00")
  add_batch(tab, label, protocol: protocol)
  start_batch(tab, label)
  tab
}

// The real bench at that same time, with this as its saved text.
pub fn bench_storing(saved: Str) -> BrowserTab {
  tab = open_tab("/")
  tab.click("Real bench")
  tab.store(:unsent, "bench", saved)
  tab.reload()
  tab
}

// The real bench at this time, with batches on Standard epoxy. Each has its label, how many changes
// it has had, and the time of the last.
pub fn standard_bench(now: Time, leaving: Str, batches: [(Str, Int, Time)]) -> BrowserTab {
  var saved = Bench()
  for (label, made, last_at) in batches {
    saved.set_leaving_time(last_at + 12 * hour, last_at, last_at)
    add_standard(edit saved, label, made, last_at)
  }

  wait_with_no_tab(Duration.from_ms((now - monday_at(9)) * 1000))
  tab = bench_storing(json.encode(saved))
  leave_at(tab, leaving)
  tab
}

// The real bench on Friday 2027-03-05. MK put B1 into 70% ethanol at 14:00 the day before.
pub fn due_out_of_ethanol(leaving: Str, now: Time = friday_at(9)) -> BrowserTab {
  standard_bench(now, leaving, [("B1", into_ethanol, thursday_at(14))])
}

// The real bench, empty, on a device that's in this time zone.
pub fn real_bench_in(zone: Str, since_monday_morning: Duration) -> BrowserTab {
  wait_with_no_tab(since_monday_morning)
  tab = open_blank_tab()
  tab.set_time_zone(zone)
  tab.visit("/")
  tab.click("Real bench")
  tab
}

pub fn withdraw(tab: BrowserTab, label: Str, reason: Str) {
  tab.click("More for {label}")
  tab.click("Withdraw")
  tab.type("Reason for ending this run", reason)
  tab.click("Withdraw the batch")
}

pub fn relabel(tab: BrowserTab, label: Str, new_label: Str, operator: Str = "MK") {
  tab.click("More for {label}")
  tab.click("Relabel")
  tab.type("New label", new_label)
  tab.type("Relabelled by", operator)
  tab.click("Relabel the vial")
}

pub fn open_record(tab: BrowserTab, number: Str) {
  tab.click(role(:tab, "Run records"))
  tab.click(number)
}

// Opens the run's record, and returns its deviations, warnings and notes.
pub fn findings_of(tab: BrowserTab, number: Str) -> List<Text> {
  open_record(tab, number)
  tab.texts(css(".findings li"))
}

// The lines of the open record's CSV file, without its quotation marks.
pub fn download_csv(tab: BrowserTab) -> List<Text> {
  tab.click("Download CSV")
  file = tab.downloads().last() else panic("a file has been downloaded")
  file.text().replace("\"", "").lines().map(line => Text(line))
}
