import test_tabs { css, open_tab, wait }
import ./steps {
  add_batch, bench_storing, confirm_covered, give_reason, labels_on_bench, leave_at, on_card,
  open_record, problem, read_label, real_bench_with, table_row,
}

with test_tabs

test "a new batch has no timer until it's started, and no plan until there's a leaving time" {
  tab = open_tab("/")
  tab.click("Real bench")
  expect tab.is_visible("The bench is clear")
  add_batch(tab, "A1", protocol: "Acrylic for immunolabelling (illustrative)")
  expect on_card(tab, "A1", ".countdown") == "" and tab.is_visible("When must you leave?")
  tab.click("Start A1")
  expect tab.texts(css(".warnings label"))
    == ["No leaving time is set, so a late finish can't be ruled out."]
  tab.click("Not now")

  // Its first safe stop is 75 minutes of baths and 4 of changes away.
  leave_at(tab, "10:18")
  expect on_card(tab, "A1", ".where") == "None, so don't start it"
  expect on_card(tab, "A1", ".why") == "Going on to Buffer rinse would take until 10:19."
  leave_at(tab, "10:19")
  expect on_card(tab, "A1", ".where") == "Buffer rinse by 10:19"

  // She can't start a second one at the same time.
  add_batch(tab, "A2", protocol: "Acrylic for immunolabelling (illustrative)")
  expect tab.texts(css(".where")) == ["Buffer rinse by 10:19", "None, so don't start it"]
  expect on_card(tab, "A2", ".why") == "Going on to Buffer rinse would take until 10:22."
}

test "the real bench outlasts a reload, and refuses a label that's in use" {
  tab = real_bench_with("B1")
  wait(5s)
  tab.reload()
  expect on_card(tab, "B1", ".countdown") == "29:55 left, until 09:30"
  add_batch(tab, "b1")
  expect problem(tab) == "Another vial on the bench has that label."
}

test "a label that only looks new is refused, and one that only looks different passes the check" {
  set_time_limit(120s)
  tab = real_bench_with("K 11")
  tab.click("Add a batch")
  for label in ["K  11", "K\u{a0}11", "K 1\u{200b}1"] {
    tab.type("Vial label", label)
    tab.click("Put it on the bench")
    expect problem(tab) == "Another vial on the bench has that label."
  }

  tab.type("Vial label", "\u{200b}")
  tab.click("Put it on the bench")
  expect problem(tab) == "Enter the label that's on the vial."
  tab.click("Cancel")
  add_batch(tab, "K11")
  expect labels_on_bench(tab) == ["K 11", "K11"]

  tab.click("Cut short K 11")
  give_reason(tab, "Thin")
  read_label(tab, "\u{ad}")
  expect problem(tab) == "Enter the label that's on the vial."
  read_label(tab, "K1\u{feff}1")
  expect problem(tab) == "Wrong vial. That's K11, another batch on the bench. Put it back."
  read_label(tab, "k  11")
  confirm_covered(tab)
  expect on_card(tab, "K 11", ".place b") == "Buffer rinse"
}

// A bench as the page saved it when these labels all counted as different, and none as blank. Each
// batch went into its fixative at 08:00.
const labels_of_old: List<Text> = ["K 11", "K  11", "\u{200b}"]

const batch_of_old =
  `{"label":"LABEL","specimen":"Liver","protocol":{"name":"Fix only","reference":"",`
    + `"steps":[{"fluid":"Fixative","stage":"fixation","minutes":30,"hands_minutes":1,`
    + `"is_safe_overnight":true,"note":""},{"fluid":"Buffer","stage":"rinse","minutes":10,`
    + `"hands_minutes":1,"is_safe_overnight":true,"note":""}]},"changes":[{"at":1803888000,`
    + `"operator":"MK","label_read":"LABEL","coverage":"covered","early_reason":"","accepted":[]}],`
    + `"notes":[]}`

fn bench_of_old() -> Text {
  batches = List.filled_by(3, i => "[{i + 1},{batch_of_old.replace("LABEL", labels_of_old[i])}]")
  `{"batches":[` + batches.join(",") + `],"leaves_at":1803920400,"rests_until":[],"next_id":4}`
}

test "a saved bench with look-alike labels opens, and each batch can be changed or withdrawn" {
  set_time_limit(120s)
  tab = bench_storing(bench_of_old())
  expect tab.count(css(".batch")) == 3 and tab.count(css(".grave")) == 0
  for label in labels_of_old {
    tab.click(css("[aria-label='Change {label}']"))
    read_label(tab, label)
    confirm_covered(tab)
    expect on_card(tab, label, ".place b") == "Buffer"
  }

  withdrawn = each(0, 1)
  tab.click(css("[aria-label='More for {labels_of_old[withdrawn]}']"))
  tab.click("Withdraw")
  tab.type("Reason for ending this run", "Labelled twice")
  tab.click("Withdraw the batch")
  tab.reload()
  expect tab.count(css(".grave")) == 0
  for index, run in ["EM-0001", "EM-0002"] {
    tab.click("Bench")
    open_record(tab, run)
    status = if index == withdrawn { "Withdrawn" } else { "In progress" }
    expect tab.texts(css(".sheet dd"))[2] == status
    expect tab.texts(css(table_row))[0] == "1 Fixative 2027-03-01 08:00:00 30 min 1 h K 11 Yes MK"
  }
}
