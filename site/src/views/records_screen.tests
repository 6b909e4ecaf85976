import test_tabs { css, open_tab, wait }
import ./steps {
  add_batch, confirm_covered, download_csv, give_reason, leave_at, make_change, on_card,
  open_record, read_label, real_bench_in, real_bench_with, start_batch, table_row, withdraw,
}

with test_tabs

test "the record and its CSV file show all that happened" {
  set_time_limit(120s)
  tab = real_bench_with("B1")
  wait(10s)
  tab.click("Cut short B1")
  give_reason(tab, "Arrived fixed")
  read_label(tab, "b1")
  tab.click("No, it was exposed")
  tab.type("What happened", "One piece stuck to the wall")
  tab.type("Done by", "AB")
  tab.click("Confirm and start the timer")
  wait(5s)
  leave_at(tab, "09:20")
  tab.click("Cut short B1")
  give_reason(tab, "Urgent")
  tab.click(css(".warnings input"))
  read_label(tab, "B1")
  confirm_covered(tab)

  tab.reload()
  tab.click("Run records")
  expect tab.texts(css(table_row)) == ["EM-0001 B1 Liver 2027-03-01 09:00:00 In progress 3"]
  tab.click("EM-0001")
  expect tab.texts(css(".sheet dd"))
    == ["B1", "Liver", "In progress", "Rapid biopsy", "Nothing: illustrative protocol", "UTC+00:00"]
  expect tab.count(css(".stamp")) == 0
  expect not tab.overflows_horizontally(css(".changes, .changes td"))
  expect tab.texts(css(table_row))[..4] == [
    "1 2.5% glutaraldehyde † 2027-03-01 09:00:00 30 min 10 s B1 Yes MK",
    "2 Buffer rinse † 2027-03-01 09:00:10 5 min 5 s b1 No AB",
    "3 1% osmium tetroxide 2027-03-01 09:00:15 20 min In this bath B1 Yes AB",
    "4 Water rinse — 5 min — — — —",
  ]
  expect tab.texts(css(".findings li")) == [
    "Cut short, no. 1 2.5% glutaraldehyde, by 29 min 50 s. Reason: Arrived fixed 2027-03-01 09:00:10, AB",
    "Tissue exposed, no. 2 One piece stuck to the wall 2027-03-01 09:00:10, AB",
    "Cut short, no. 2 Buffer rinse, by 4 min 55 s. Reason: Urgent 2027-03-01 09:00:15, AB",
    "Warning accepted, no. 3 B1 wouldn't be safe to leave until 09:31, 11 min after the leaving time of 09:20. 2027-03-01 09:00:15, AB",
  ]

  tab.click("Download CSV")
  file = tab.downloads()[0]
  saved = file.text().replace("\"", "").lines()
  expect file.name == "EM-0001.csv"
  expect saved.has("2,Buffer rinse,2027-03-01 09:00:10+00:00,5 min,5 s,b1,No,AB")
  expect saved.has(
    "2,Cut short,2027-03-01 09:00:15+00:00,Buffer rinse, by 4 min 55 s. Reason: Urgent,AB"
  )
}

test "a practice run can be followed to its end over three days, and is marked as practice" {
  set_time_limit(120s)
  tab = open_tab("/")
  for label in ["K41", "N17", "H23"] { withdraw(tab, label, "Not needed") }
  for changes in [7, 2] {
    for _ in 0..changes {
      tab.click("Skip to next change")
      make_change(tab, "L08")
    }

    expect tab.is_visible("Nothing more before you leave")
    tab.click("Skip to next morning")
  }

  tab.click("Skip to next change")
  make_change(tab, "L08", verb: "Finish")
  expect tab.is_visible("The bench is clear")
  open_record(tab, "PRACTICE-0003")
  expect tab.count(css(".stamp")) == 1
    and tab.is_visible("Complete")
    and tab.is_visible("None recorded.")
  expect tab.texts(css(table_row))[7..] == [
    "8 Pure acrylic 1 2027-03-01 13:13:00 8 h 19 h 17 min L08 Yes Trainee",
    "9 Pure acrylic 2 2027-03-02 08:30:00 1 h 1 h L08 Yes Trainee",
    "10 Capsules at 50 °C 2027-03-02 09:30:00 24 h 24 h L08 Yes Trainee",
    "11 End of run 2027-03-03 09:30:00 — — L08 Yes Trainee",
  ]
}

test "a closed run takes a note, and is deleted only if she confirms it" {
  set_time_limit(120s)
  tab = open_tab("/")
  withdraw(tab, "K41", "Vial broke")
  tab.click("More for N17")
  tab.click("Open its run record")
  expect tab.is_visible("PRACTICE-0002") and not tab.is_visible("Delete")
  tab.click("All runs")
  tab.click("PRACTICE-0001")
  tab.click("Add a note")
  tab.type("Note", "A new sample is ordered")
  tab.click("Add to the record")
  tab.click("Delete")
  tab.press("escape")
  expect tab.texts(css(".findings p")) == ["Vial broke", "A new sample is ordered"]
  tab.click("Delete")
  tab.click("Delete the record")
  expect tab.texts(css(".row-link")) == ["PRACTICE-0004", "PRACTICE-0003", "PRACTICE-0002"]
}

// New York's clocks go forward at 02:00 on Sunday 2027-03-14.
test "a bath that runs while the clocks change is recorded at its real length" {
  set_time_limit(120s)
  tab = real_bench_in("America/New_York", 12 * 24h + 21h + 59m + 50s)
  leave_at(tab, "09:00")
  add_batch(tab, "B1")
  start_batch(tab, "B1")
  wait(20s)
  expect on_card(tab, "B1", ".countdown") == "29:40 left, until 03:29"
  tab.click("Cut short B1")
  give_reason(tab, "Thin")
  read_label(tab, "B1")
  confirm_covered(tab)
  open_record(tab, "EM-0001")
  expect tab.is_visible("UTC-05:00, then UTC-04:00")
  expect download_csv(tab)[9..11] == [
    "1,2.5% glutaraldehyde,2027-03-14 01:59:50-05:00,30 min,20 s,B1,Yes,MK",
    "2,Buffer rinse,2027-03-14 03:00:10-04:00,5 min,In this bath,B1,Yes,MK",
  ]
}

test "the record names the zone of a withdrawal that's made after the clocks change" {
  set_time_limit(120s)
  tab = real_bench_in("America/New_York", 12 * 24h + 21h + 59m + 50s)
  leave_at(tab, "09:00")
  add_batch(tab, "B1")
  start_batch(tab, "B1")
  wait(20s)
  withdraw(tab, "B1", "Spilled")
  open_record(tab, "EM-0001")
  expect tab.texts(css(".findings small")) == ["2027-03-14 03:00:10, MK"]
  expect tab.texts(css(".sheet dd")).last() == "UTC-05:00, then UTC-04:00"
}
