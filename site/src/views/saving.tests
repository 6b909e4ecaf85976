// What happens to her work when the browser has no room for it.
import test_tabs { BrowserTab, css, open_tab, role }
import ../rules/batch { Batch }
import ../rules/examples
import ../rules/samples { change_at }
import ./steps { add_batch, bench_storing, open_record, real_bench_with }

import json

with test_tabs

// What Chromium gives a site, in characters.
const browser_room = 5 * 1024 * 1024

fn is_unsaved(tab: BrowserTab) -> Bool { tab.count(css(".grave"), showing: "couldn't save") == 1 }

fn save_copy(tab: BrowserTab, name: Str) {
  for button in [role(:tab, "Protocols"), "Copy Rapid biopsy"] { tab.click(button) }
  tab.type("Name", name)
  tab.click("Save protocol")
}

fn delete_record(tab: BrowserTab, number: Str) {
  open_record(tab, number)
  for button in ["Delete", "Delete the record"] { tab.click(button) }
}

// A saved bench with so many finished runs of Rapid biopsy.
fn finished_runs(count: Int) -> Text {
  var batch = Batch("A1", "Liver", examples.rapid())
  while batch.is_open() {
    batch.confirm(batch.changes.size, change_at(batch.due() else 0))
  }

  run = json.encode(batch)
  runs = List.filled_by(count, index => "[{index + 1},{run}]").join(",")
  `{"batches":[` + runs + `],"next_id":` + "{count + 1}}"
}

// Takes all but a little of the room that's left.
fn fill_up(tab: BrowserTab) {
  used = [tab.stored(:unsent, "bench"), tab.stored(:local, "practice")].sum(
    text => text?.char_count() else 0
  )
  tab.store(:local, "ballast", "x".repeat(browser_room - used - 500))
}

test "a protocol that there was no room for is saved once she has deleted enough records" {
  set_time_limit(180s)
  tab = bench_storing(finished_runs(10))
  fill_up(tab)
  save_copy(tab, "Kidney")
  for number in ["EM-0010", "EM-0009", "EM-0008"] {
    expect is_unsaved(tab)
    delete_record(tab, number)
  }

  expect not is_unsaved(tab)
  tab.reload()
  tab.click("Protocols")
  expect tab.texts(css(".protocol h3")).last() == "Kidney"
}

test "a batch that there was no room for is saved along with a protocol" {
  set_time_limit(120s)
  tab = real_bench_with("B1")
  fill_up(tab)
  add_batch(tab, "B2")
  expect is_unsaved(tab)
  tab.store(:local, "ballast", none)
  save_copy(tab, "Kidney")
  expect not is_unsaved(tab)
  tab.reload()
  expect tab.texts(css(".batch h3 .vial-label")) == ["B1", "B2"]
}
