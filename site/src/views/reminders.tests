import test_tabs { css, open_tab, wait }
import ../chime { Speaker }
import ./steps {
  add_batch, click_all, labels_on_bench, leave_at, make_change, on_card, real_bench_with,
  reopened_after,
}

with test_tabs

test "the title counts down, and another screen says when a change is due" {
  tab = open_tab("/")
  tab.click("Protocols")
  expect tab.title() == "0:45 · K41 (practice) · Specimen Embedding Bench Guide"
  expect tab.count(css(".reminder")) == 0
  wait(45s)
  expect tab.title().starts_with("Due · K41") and tab.has_text(css(".reminder"), "K41 is due now.")
  tab.click("Go to the bench")
  expect tab.is_enabled("Begin the change")
}

test "practice doesn't hide a real bath that can't wait" {
  tab = real_bench_with("B1")
  add_batch(tab, "B2", protocol: "Acrylic for immunolabelling (illustrative)")
  make_change(tab, "B2", verb: "Start")
  tab.click("Practice")
  expect tab.has_text(css(".reminder"), "On your real bench, B2 is due at 10:00.")
  tab.click("300×")
  wait(3s)
  tab.click("Leave practice")
  expect on_card(tab, "B2", ".countdown") == "59:57 left, until 10:00"
}

test "a change that couldn't be saved is reported, and is saved with the next one" {
  tab = real_bench_with("B1")
  tab.set_storage_full(true)
  add_batch(tab, "B2")
  expect tab.has_text(css(".grave"), "couldn't save")
  tab.set_storage_full(false)
  add_batch(tab, "B3")
  expect tab.count(css(".grave")) == 0
  tab.reload()
  expect labels_on_bench(tab) == ["B1", "B2", "B3"]
}

test "damaged records are reported, and don't pass for an empty bench" {
  tab = real_bench_with("B1")
  tab.store(:unsent, "bench", "damaged")
  expect tab.has_text(css(".grave"), "The saved batches are damaged")
  tab.click("Download the damaged batches")
  expect tab.downloads().map(file => file.text()) == ["damaged"]
}

test "damage is still reported once she has saved something over it" {
  set_time_limit(120s)
  (key, what) = each(("bench", "batches"), ("protocols", "protocols"))
  tab = real_bench_with("B1")
  tab.store(:unsent, key, "damaged")
  leave_at(tab, "18:00")
  click_all(tab, ["Protocols", "Copy Rapid biopsy", "Save protocol"])
  expect tab.count(css(".grave"), showing: "The saved {what} are damaged") == 1
  tab.reload()
  expect tab.count(css(".grave"), showing: "The saved {what} are damaged") == 1
  tab.click("Delete the damaged {what}")
  tab.press("escape")
  tab.click("Download the damaged {what}")
  expect tab.downloads().map(file => file.text()) == ["damaged"]
  click_all(tab, ["Delete the damaged {what}", "Delete them"])
  expect tab.count(css(".grave")) == 0
  tab.reload()
  wait(1s)
  expect tab.count(css(".grave")) == 0 and tab.value("I must leave at") == "18:00"
}

test "the chime stays off once it's turned off" {
  tab = open_tab("/")
  tab.click("Chime")
  tab.reload()
  expect tab.attribute("Chime", "aria-pressed") == "false"
}

type Listener { heard: Int = 0 }

Listener is Speaker {
  fn sound(edit self) { @heard += 1 }
}

test "an overdue real bath chimes each minute until she begins a real change"
    with Speaker = Listener {} {
  set_time_limit(120s)
  tab = reopened_after(
    real_bench_with("B1", protocol: "Acrylic for immunolabelling (illustrative)"),
    1h,
  )
  click_all(tab, ["Practice", "Change K41"])
  Speaker.heard = 0
  wait(61s)
  expect Speaker.heard == 1
  click_all(tab, ["Not now", "Leave practice", "Change B1"])
  Speaker.heard = 0
  wait(61s)
  expect Speaker.heard == 0
}
