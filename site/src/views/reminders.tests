import test_tabs { css, open_tab, wait }
import ../chime { Speaker }
import ./steps { add_batch, click_all, make_change, on_card, real_bench_with, reopened_after }

with test_tabs

test "the title counts down, and another screen says when a change is due" {
  tab = open_tab("/")
  tab.click("Protocols")
  expect tab.title() == "0:45 · K41 (practice) · Specimen Embedding Bench Guide"
  expect tab.count(css(".reminder")) == 0
  wait(45s)
  expect tab.title().starts_with("Due · K41") and tab.has_text(css(".reminder"), "K41 is due now.")
  tab.click("Go to the bench")
  expect tab.is_enabled("Begin the change")
}

test "practice doesn't hide a real bath that can't wait" {
  tab = real_bench_with("B1")
  add_batch(tab, "B2", protocol: "Acrylic for immunolabelling (illustrative)")
  make_change(tab, "B2", verb: "Start")
  tab.click("Practice")
  expect tab.has_text(css(".reminder"), "On your real bench, B2 is due at 10:00.")
  tab.click("300×")
  wait(3s)
  tab.click("Leave practice")
  expect on_card(tab, "B2", ".countdown") == "59:57 left, until 10:00"
}

test "the chime stays off once it's turned off" {
  tab = open_tab("/")
  tab.click("Chime")
  tab.reload()
  expect tab.attribute("Chime", "aria-pressed") == "false"
}

type Listener { heard: Int = 0 }

Listener is Speaker {
  fn sound(edit self) { @heard += 1 }
}

test "an overdue real bath chimes each minute until she begins a real change"
    with Speaker = Listener {} {
  set_time_limit(120s)
  tab = reopened_after(
    real_bench_with("B1", protocol: "Acrylic for immunolabelling (illustrative)"),
    1h,
  )
  click_all(tab, ["Practice", "Change K41"])
  Speaker.heard = 0
  wait(61s)
  expect Speaker.heard == 1
  click_all(tab, ["Not now", "Leave practice", "Change B1"])
  Speaker.heard = 0
  wait(61s)
  expect Speaker.heard == 0
}
