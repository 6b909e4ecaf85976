import test_tabs { BrowserTab, css, open_tab, wait }
import ../rules/protocol { minute }
import ../rules/samples { into_osmium, monday_at }
import ./steps {
  add_batch, click_all, confirm_covered, download_csv, due_out_of_ethanol, labels_on_bench, on_card,
  open_record, problem, read_label, real_bench_with, relabel, reopened_after, standard_bench,
  table_row, withdraw,
}

with test_tabs

const wrong_label = "That isn't this batch's label. Check which vial you're holding."

// BX1 went into osmium at 09:00. It's 09:20, and MK has just relabelled it.
fn relabelled_in_osmium() -> BrowserTab {
  tab = standard_bench(monday_at(9) + 20 * minute, "17:00", [("BX1", into_osmium, monday_at(9))])
  relabel(tab, "BX1", "S27-0412")
  tab
}

fn change_after_misreading(tab: BrowserTab, label: Str, refused: Str, passed: Str) {
  tab.click("Change {label}")
  read_label(tab, refused)
  expect problem(tab) == wrong_label
  read_label(tab, passed)
  confirm_covered(tab)
}

test "a batch goes by its new label, and keeps its countdown and its stop" {
  set_time_limit(120s)
  tab = relabelled_in_osmium()
  expect tab.is_visible("BX1 is now S27-0412.")
  expect tab.texts(css(".batch h3 .vial-label, .next .vial-label, .chart .vial-label"))
    == ["S27-0412", "S27-0412", "S27-0412"]
  expect on_card(tab, "S27-0412", ".countdown") == "40:00 left, until 10:00"
  expect on_card(tab, "S27-0412", ".where") == "2:1 resin and solvent by 14:06"
  tab.click(css(".agenda button"))
  expect tab.texts(css(".agenda {table_row}"))[0] == "10:00 S27-0412 Water rinse 1"
  tab.click("Run records")
  expect tab.texts(css(table_row)) == ["EM-0001 S27-0412 Liver 2027-03-01 06:37:00 In progress 0"]
}

test "the record and its CSV file have both labels, and each change has the one that was read" {
  set_time_limit(120s)
  tab = reopened_after(relabelled_in_osmium(), 40m)
  change_after_misreading(tab, "S27-0412", "BX1", "s27-0412")
  for _ in 0..2 {
    expect tab.count(css(".grave")) == 0
    open_record(tab, "EM-0001")
    expect tab.texts(css(".sheet dd"))[0] == "S27-0412"
    expect tab.texts(css("td.label-read"))[..6] == ["BX1", "BX1", "BX1", "BX1", "s27-0412", "—"]
    expect tab.texts(css(".findings li"))
      == ["Relabelled From BX1 to S27-0412 2027-03-01 09:20:00, MK"]
    expect tab.count(css("td b")) == 0
    tab.reload()
  }

  open_record(tab, "EM-0001")
  saved = download_csv(tab)
  expect saved[..2] == ["Run record,EM-0001", "Vial label,S27-0412"]
  expect saved[9..14].map(line => Text(line.split(',').list()[5]))
    == ["BX1", "BX1", "BX1", "BX1", "s27-0412"]
  expect saved[saved.size - 2..] == [
    "No.,Deviation or note,Time,Detail,By",
    ",Relabelled,2027-03-01 09:20:00+00:00,From BX1 to S27-0412,MK",
  ]
}

test "a batch can be relabelled again" {
  set_time_limit(120s)
  tab = reopened_after(relabelled_in_osmium(), 40m)
  change_after_misreading(tab, "S27-0412", "BX1", "s27-0412")
  wait(5m)
  relabel(tab, "S27-0412", "S27-0421", operator: "JT")
  wait(5m)
  change_after_misreading(tab, "S27-0421", "S27-0412", "S27-0421")
  expect on_card(tab, "S27-0421", ".place b") == "Water rinse 2"
  open_record(tab, "EM-0001")
  expect tab.texts(css(".findings li")) == [
    "Relabelled From BX1 to S27-0412 2027-03-01 09:20:00, MK",
    "Relabelled From S27-0412 to S27-0421 2027-03-01 10:05:00, JT",
  ]
}

test "a refused relabelling says why, and adds nothing to the record" {
  set_time_limit(120s)
  tab = real_bench_with("bx7")
  add_batch(tab, "K9")
  for (label, operator, refusal) in [
    ("", "MK", "Enter the label that's on the vial."),
    ("   ", "MK", "Enter the label that's on the vial."),
    ("bx7", "MK", "That's the label that it already has."),
    (" bx7 ", "MK", "That's the label that it already has."),
    ("BX8", "", "Give your name or initials."),
    ("k9", "MK", "Another vial on the bench has that label."),
  ] {
    relabel(tab, "bx7", label, operator: operator)
    expect problem(tab) == refusal
    tab.click("Cancel")
  }

  relabel(tab, "bx7", "BX7")
  withdraw(tab, "BX7", "Vial broke")
  expect not tab.is_visible("More for BX7")
  open_record(tab, "EM-0001")
  expect tab.texts(css(".findings p")) == ["From bx7 to BX7", "Vial broke"]
  expect not tab.is_visible("Relabel")
}

test "a label that differs only by an invisible character is a new one" {
  set_time_limit(120s)
  tab = real_bench_with("bx7")
  relabel(tab, "bx7", "bx7\u{200b}")
  open_record(tab, "EM-0001")
  expect tab.texts(css(".findings li"))
    == ["Relabelled From bx7 to bx7\u{200b} 2027-03-01 09:00:00, MK"]
}

test "a label that has been given up is free at once, and then stands for the new batch" {
  set_time_limit(120s)
  tab = due_out_of_ethanol("17:00")
  relabel(tab, "B1", "S1")
  add_batch(tab, "B1")
  expect labels_on_bench(tab) == ["S1", "B1"]
  tab.click("Change S1")
  read_label(tab, "B1")
  expect problem(tab) == "Wrong vial. That's B1, another batch on the bench. Put it back."
  click_all(tab, ["Not now", "Start B1"])
  read_label(tab, "B1")
  expect tab.is_visible("Did the tissue stay covered?")
}

test "a batch can be relabelled before it's started" {
  set_time_limit(120s)
  tab = standard_bench(monday_at(9), "17:00", [("T14", 0, monday_at(9))])
  relabel(tab, "T14", "T41")
  expect on_card(tab, "T41", ".place b") == "Not started"
  open_record(tab, "EM-0001")
  expect tab.texts(css(".sheet dd"))[..3] == ["T41", "Liver", "Not started"]
  expect tab.texts(css(".findings li")) == ["Relabelled From T14 to T41 2027-03-01 09:00:00, MK"]
  tab.click("Bench")
  tab.click("Start T41")
  read_label(tab, "T14")
  expect problem(tab) == wrong_label
  read_label(tab, "T41")
  tab.type("Done by", "MK")
  confirm_covered(tab)
  expect on_card(tab, "T41", ".place b") == "2.5% glutaraldehyde"
}

test "scanning the new label doesn't record it under someone else's name" {
  tab = open_tab("/")
  tab.click("More for K41")
  tab.click("Relabel")
  tab.type("New label", "S27-0412")
  tab.press("enter")
  expect problem(tab) == "Give your name or initials."
}

test "two tabs can't give one label to two vials, and keep each other's relabellings" {
  set_time_limit(120s)
  (first, second) = (open_tab("/"), open_tab("/"))
  click_all(second, ["More for N17", "Relabel"])
  second.type("New label", "S1")
  second.type("Relabelled by", "JT")
  relabel(first, "K41", "S1")
  second.click("Relabel the vial")
  expect problem(second) == "Another vial on the bench has that label."
  relabel(first, "N17", "S2")
  second.type("New label", "S3")
  second.click("Relabel the vial")
  expect labels_on_bench(first) == ["S1", "S3", "L08", "H23"]
  open_record(first, "PRACTICE-0002")
  expect first.texts(css(".findings p")) == ["From N17 to S2", "From S2 to S3"]
}
