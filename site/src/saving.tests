// What happens to her work when the browser has no room for it, or what it saved is damaged.
import test_tabs { BrowserTab, css, open_tab, role, wait }
import ./rules/batch { Batch }
import ./rules/examples
import ./rules/samples { change_at }
import ./views/steps {
  add_batch, add_break, bench_storing, click_all, come_back, labels_on_bench, leave_at, make_change,
  on_card, open_record, real_bench_with, relabel, start_batch, withdraw,
}

import json

with test_tabs

// What Chromium gives a site, in characters.
const browser_room = 5 * 1024 * 1024

fn is_unsaved(tab: BrowserTab) -> Bool { tab.count(css(".grave"), showing: "couldn't save") == 1 }

fn save_copy(tab: BrowserTab, name: Str) {
  click_all(tab, [role(:tab, "Protocols"), "Copy Rapid biopsy"])
  tab.type("Name", name)
  tab.click("Save protocol")
}

fn delete_record(tab: BrowserTab, number: Str) {
  open_record(tab, number)
  click_all(tab, ["Delete", "Delete the record"])
}

// A saved bench with so many finished runs of Rapid biopsy.
fn finished_runs(count: Int) -> Text {
  var batch = Batch("A1", "Liver", examples.rapid())
  while batch.is_open() {
    batch.confirm(batch.changes.size, change_at(batch.due() else 0))
  }

  run = json.encode(batch)
  runs = List.filled_by(count, index => "[{index + 1},{run}]").join(",")
  `{"batches":[` + runs + `],"next_id":` + "{count + 1}}"
}

// Takes all but a little of the room that's left.
fn fill_up(tab: BrowserTab) {
  texts = tab.stored_keys(:unsent).map(key => tab.stored(:unsent, key))
  used = (texts + [tab.stored(:local, "practice")]).sum(text => text?.char_count() else 0)
  tab.store(:local, "ballast", "x".repeat(browser_room - used - 500))
}

test "a change that couldn't be saved is reported, and is saved with the next one" {
  tab = real_bench_with("B1")
  tab.set_storage_full(true)
  add_batch(tab, "B2")
  expect tab.has_text(css(".grave"), "couldn't save")
  tab.set_storage_full(false)
  add_batch(tab, "B3")
  expect tab.count(css(".grave")) == 0
  tab.reload()
  expect labels_on_bench(tab) == ["B1", "B2", "B3"]
}

test "the browser asks before it throws away what it had no room to save" {
  set_time_limit(120s)
  tab = real_bench_with("B1")
  is_full = each(false, true)
  tab.set_storage_full(is_full)
  is_batch = each(true, false)
  if is_batch {
    add_batch(tab, "B2")
  } else {
    click_all(tab, ["Protocols", "Copy Rapid biopsy", "Save protocol"])
    expect tab.is_visible("The protocol is saved.") == not is_full
  }

  tab.reload()
  expect tab.browser_messages().has("Leave site?") == is_full
}

test "a protocol that there was no room for is saved once she has deleted enough records" {
  set_time_limit(180s)
  tab = bench_storing(finished_runs(10))
  fill_up(tab)
  save_copy(tab, "Kidney")
  for number in ["EM-0010", "EM-0009", "EM-0008"] {
    expect is_unsaved(tab)
    delete_record(tab, number)
  }

  expect not is_unsaved(tab)
  tab.reload()
  tab.click("Protocols")
  expect tab.texts(css(".protocol h3")).last() == "Kidney"
}

test "a batch that there was no room for is saved along with a protocol" {
  set_time_limit(120s)
  tab = real_bench_with("B1")
  fill_up(tab)
  add_batch(tab, "B2")
  expect is_unsaved(tab)
  tab.store(:local, "ballast", none)
  save_copy(tab, "Kidney")
  expect not is_unsaved(tab)
  tab.reload()
  expect labels_on_bench(tab) == ["B1", "B2"]
}

// All that she can enter or delete, in an order in which each can follow the last.
type Entry =
  | batch
  | change
  | note
  | relabelling
  | rest
  | withdrawal
  | record_deleted
  | leaving_time
  | new_break
  | break_removed
  | new_return
  | return_cleared
  | protocol
  | protocol_deleted
  | examples_restored
  | practice_batch
  | practice_reset

fn enter(tab: BrowserTab, entry: Entry) {
  match entry {
    :batch => add_batch(tab, "B2")
    :change => make_change(tab, "B2", verb: "Start")
    :note => {
      click_all(tab, ["More for B2", "Add a note"])
      tab.type("Note", "Pale")
      tab.click("Add to the record")
    }
    :relabelling => relabel(tab, "B2", "B3")
    :rest => click_all(tab, ["More for B3", "Begin no new stretch today"])
    :withdrawal => withdraw(tab, "B3", "Dropped")
    :record_deleted => delete_record(tab, "EM-0002")
    :leaving_time => leave_at(tab, "16:00")
    :new_break => add_break(tab, "12:00", "13:00")
    :break_removed => tab.click("Remove a break (12:00 to 13:00)")
    :new_return => come_back(tab, "2027-03-03", "09:00")
    :return_cleared => tab.click("Clear when I'm back")
    :protocol => save_copy(tab, "Kidney")
    :protocol_deleted =>
      click_all(tab, ["Protocols", "Delete Standard epoxy", "Delete the protocol"])
    :examples_restored => click_all(tab, ["Protocols", "Restore missing examples"])
    :practice_batch => {
      tab.click("Practice")
      add_batch(tab, "P1")
    }
    :practice_reset => click_all(tab, ["Practice", "Start over", "Reset practice"])
  }
}

fn is_stored(tab: BrowserTab, key: Str, text: Str) -> Bool {
  tab.stored(:unsent, key)?.contains(text) else false
}

test "every kind of entry and deletion saves both the batches and the protocols that had no room" {
  set_time_limit(600s)
  tab = real_bench_with("B1")
  for index, entry in Entry.all {
    click_all(tab, ["Real bench", "Bench"])
    tab.set_storage_full(true)
    add_break(tab, "20:00", "21:00", name: "P{index}")
    save_copy(tab, "P{index}")
    tab.click("Bench")
    tab.set_storage_full(false)
    expect is_unsaved(tab)
    enter(tab, entry)
    is_saved = ["bench", "protocols"].map(key => is_stored(tab, key, "\"P{index}\""))
    expect (entry, is_saved, is_unsaved(tab)) == (entry, [true, true], false)
  }
}

test "a practice batch that had no room is saved along with a protocol" {
  set_time_limit(120s)
  tab = open_tab("/")
  tab.set_storage_full(true)
  add_batch(tab, "P1")
  tab.set_storage_full(false)
  save_copy(tab, "Kidney")
  tab.reload()
  expect labels_on_bench(tab).last() == "P1"
}

test "what another tab has saved meanwhile isn't overwritten, and the notice stays" {
  set_time_limit(120s)
  tab = real_bench_with("B1")
  tab.set_storage_full(true)
  add_batch(tab, "B2")
  save_copy(tab, "Kidney")
  tab.set_storage_full(false)
  other = open_tab("/")
  is_batch = each(true, false)
  if is_batch { add_batch(other, "B3") } else { save_copy(other, "Nerve") }
  click_all(tab, ["Practice", "Start over", "Reset practice"])
  expect is_unsaved(tab)
  expect ["B2", "B3"].map(label => is_stored(tab, "bench", label)) == [not is_batch, is_batch]
  expect ["Kidney", "Nerve"].map(name => is_stored(tab, "protocols", name))
    == [is_batch, not is_batch]
}

test "damaged records are reported, and don't pass for an empty bench" {
  tab = real_bench_with("B1")
  tab.store(:unsent, "bench", "damaged")
  expect tab.has_text(css(".grave"), "The saved batches are damaged")
  tab.click("Download the damaged batches")
  expect tab.downloads().map(file => file.text()) == ["damaged"]
}

test "damage is still reported once she has saved something over it" {
  set_time_limit(120s)
  (key, what) = each(("bench", "batches"), ("protocols", "protocols"))
  tab = real_bench_with("B1")
  tab.store(:unsent, key, "damaged")
  leave_at(tab, "18:00")
  click_all(tab, ["Protocols", "Copy Rapid biopsy", "Save protocol"])
  expect tab.count(css(".grave"), showing: "The saved {what} are damaged") == 1
  tab.reload()
  expect tab.count(css(".grave"), showing: "The saved {what} are damaged") == 1
  tab.click("Delete the damaged {what}")
  tab.press("escape")
  tab.click("Download the damaged {what}")
  expect tab.downloads().map(file => file.text()) == ["damaged"]
  click_all(tab, ["Delete the damaged {what}", "Delete them"])
  expect tab.count(css(".grave")) == 0
  tab.reload()
  wait(1s)
  expect tab.count(css(".grave")) == 0 and tab.value("I must leave at") == "18:00"
}

test "damaged text that's too large to be set aside can be deleted, which saves her new batch" {
  set_time_limit(180s)
  damaged = finished_runs(1200).first_bytes(2_800_000)
  expect damaged.size == 2_800_000
  tab = bench_storing(damaged)
  leave_at(tab, "17:00")
  add_batch(tab, "N1")
  start_batch(tab, "N1")
  expect is_unsaved(tab)

  click_all(tab, ["Delete the damaged batches", "Cancel", "Download the damaged batches"])
  expect tab.downloads().map(file => file.text() == damaged) == [true]
  click_all(tab, ["Delete the damaged batches", "Delete them"])
  expect tab.count(css(".grave")) == 0 and tab.stored_keys(:unsent) == ["bench"]
  tab.reload()
  wait(1m)
  expect tab.count(css(".grave")) == 0
  expect on_card(tab, "N1", ".countdown") == "29:00 left, until 09:30"
}

// How far she gets with a batch and a protocol, after the damage.
type Progress = nothing_entered | all_saved | no_room | room_ran_out

// A tab in which this key's text is damaged.
fn after_damage(key: Str, damaged: Str, progress: Progress) -> BrowserTab {
  tab = open_tab("/")
  tab.click("Real bench")
  tab.store(:unsent, key, damaged)
  if progress is :nothing_entered { return tab }
  if progress is :room_ran_out {
    add_batch(tab, "N0")
    save_copy(tab, "Liver")
    tab.click("Bench")
  }

  if progress is not :all_saved { fill_up(tab) }
  add_batch(tab, "N1")
  save_copy(tab, "Kidney")
  expect is_unsaved(tab) == (progress is not :all_saved)
  tab
}

fn has_her_work(tab: BrowserTab) -> Bool {
  is_stored(tab, "bench", "N1") and is_stored(tab, "protocols", "Kidney")
}

fn holds(tab: BrowserTab, damaged: Str) -> Bool {
  tab.stored_keys(:unsent).any(key => is_stored(tab, key, damaged))
}

test "whenever damage is reported, it can be downloaded and deleted, and her work is then saved" {
  set_time_limit(120s)
  (key, what) = each(("bench", "batches"), ("protocols", "protocols"))
  (damaged, progress) = ("damaged ".repeat(5000), each(Progress.all))
  tab = after_damage(key, damaged, progress)
  click_all(tab, ["Delete the damaged {what}", "Cancel", "Download the damaged {what}"])
  expect holds(tab, damaged) and tab.downloads().map(file => file.text() == damaged) == [true]
  click_all(tab, ["Delete the damaged {what}", "Delete them"])
  expect not holds(tab, damaged) and tab.count(css(".grave")) == 0
  expect has_her_work(tab) == (progress is not :nothing_entered)
}

test "once another tab has deleted the damaged text, her next entry saves her work" {
  set_time_limit(120s)
  (key, what) = each(("bench", "batches"), ("protocols", "protocols"))
  damaged = "damaged ".repeat(5000)
  tab = after_damage(key, damaged, :no_room)
  click_all(open_tab("/"), ["Delete the damaged {what}", "Delete them"])
  expect is_unsaved(tab) and tab.count(css(".grave")) == 1
  click_all(tab, ["Practice", "Start over", "Reset practice"])
  expect has_her_work(tab) and not holds(tab, damaged) and tab.count(css(".grave")) == 0
}

test "deleting damaged text never deletes what another tab saved while she was being asked" {
  set_time_limit(120s)
  progress = each(Progress.nothing_entered, Progress.no_room)
  damaged = "damaged ".repeat(5000)
  tab = after_damage("bench", damaged, progress)
  tab.click("Delete the damaged batches")
  tab.store(:local, "ballast", none)
  add_batch(open_tab("/"), "N2")
  tab.click("Delete them")
  expect is_stored(tab, "bench", "N2") and not holds(tab, damaged)
  expect tab.count(css(".grave"), showing: "are damaged") == 0
  expect is_unsaved(tab) == (progress is :no_room)
}

test "a second damaged text is offered until it's set aside, and then the first is again" {
  set_time_limit(120s)
  tab = bench_storing("first damaged")
  add_batch(tab, "N1")
  tab.store(:unsent, "bench", "second damaged")
  tab.reload()
  tab.click("Download the damaged batches")
  add_batch(tab, "N2")
  expect labels_on_bench(tab) == ["N2"]
  tab.click("Download the damaged batches")
  expect tab.downloads().map(file => file.text()) == ["second damaged", "first damaged"]
}
