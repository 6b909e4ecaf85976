// A barcode scanner is a keyboard, and she may scan a vial again at any point in a change.
import test_tabs { BrowserTab, css, open_tab, wait }
import ./steps {
  add_batch, click_all, give_reason, labels_on_bench, leave_at, on_card, open_record,
  real_bench_with, reopened_after, scan, state_of,
}

with test_tabs

test "further scans leave a change waiting, and she can finish it by keyboard" {
  set_time_limit(120s)
  first = real_bench_with("S27 0412")
  add_batch(first, "S27 0999")
  tab = reopened_after(first, 30m)
  tab.click("Change S27 0412")
  for label in ["S27 0412", "S27 0412", "S27 0412", "S27 0999"] { scan(tab, label) }
  expect on_card(tab, "S27 0412", ".place b") == "2.5% glutaraldehyde"
  expect not tab.is_checked("Yes, throughout") and not tab.is_checked("No, it was exposed")
  expect tab.value("Done by") == "MK"

  wait(1m)
  for key in ["tab", "space", "tab", "tab", "tab", "enter"] { tab.press(key) }
  expect on_card(tab, "S27 0412", ".countdown") == "5:00 left, until 09:36"
  open_record(tab, "EM-0001")
  expect tab.texts(css(".changes td")).filter(text => text.starts_with("2027"))
    == ["2027-03-01 09:00:00", "2027-03-01 09:31:00"]
}

// A letter, and then every mix of up to two letters and keys that can work a control.
fn odd_labels() -> List<Text> {
  keys: List<Text> = ["", "é", " ", "\t"]
  keys.flat_map(first => keys.map(second => "S{first}{second}"))
}

fn expect_no_effect(tab: BrowserTab, labels: [Text]) {
  was = state_of(tab)
  for label in labels {
    scan(tab, label)
    expect state_of(tab) == was
  }
}

// H23's label has passed, but cutting it short still needs a reason and three ticks.
fn with_checks_owed() -> BrowserTab {
  tab = open_tab("/")
  leave_at(tab, "10:40")
  tab.click("Cut short H23")
  scan(tab, "H23")
  tab
}

fn with_checks_passed() -> BrowserTab {
  tab = with_checks_owed()
  give_reason(tab, "Thin sample")
  for warning in tab.texts(css(".warnings label")) { tab.click(warning) }
  tab.click("Continue")
  tab
}

test "once the label has passed, no run of scans changes anything" {
  set_time_limit(120s)
  tab = if each(true, false) { with_checks_passed() } else { with_checks_owed() }
  expect tab.count(css("dialog")) == 1
  expect_no_effect(tab, odd_labels() + ["H23", " H23", "K41"])
}

test "a scan works no control, even when the change is ready to be confirmed" {
  set_time_limit(180s)
  tab = with_checks_passed()
  tab.click("Yes, throughout")
  for control in [
    "Yes, throughout",
    "No, it was exposed",
    tab.texts(css(".warnings label"))[0],
    "Cancel",
    "Confirm and start the timer",
  ] {
    tab.focus(control)
    expect_no_effect(tab, odd_labels())
  }

  tab.press("enter")
  expect on_card(tab, "H23", ".place b") == "Buffer rinse 1"
}

test "a scan into a field that she has chosen confirms nothing" {
  set_time_limit(120s)
  tab = with_checks_passed()
  tab.click("Yes, throughout")
  tab.focus("Done by")
  scan(tab, "H23")
  expect on_card(tab, "H23", ".place b") == "2.5% glutaraldehyde"
}

test "her own keys work again a second after one that she hit by mistake" {
  set_time_limit(120s)
  tab = with_checks_passed()
  tab.press("y")
  wait(1s)
  for key in ["tab", "space", "enter"] { tab.press(key) }
  expect on_card(tab, "H23", ".place b") == "Buffer rinse 1"
}

test "a change that needs a reason and ticks can be made by keyboard" {
  set_time_limit(120s)
  tab = with_checks_owed()
  for key in ["tab", "x", "tab", "space", "tab", "space", "tab", "space", "enter"] {
    tab.press(key)
  }

  for key in ["tab", "down", "tab", "y", "tab", "tab", "tab", "tab", "z", "tab", "tab", "space"] {
    tab.press(key)
  }

  open_record(tab, "PRACTICE-0004")
  expect tab.texts(css(".findings li"))[..2] == [
    "Cut short, no. 1 2.5% glutaraldehyde, by 1 h 50 min. Reason: x 2027-03-01 10:30:00, z",
    "Tissue exposed, no. 2 y 2027-03-01 10:30:00, z",
  ]
}

test "moving the focus doesn't scroll what's still owed off a small screen" {
  set_time_limit(120s)
  tab = with_checks_owed()
  tab.resize(360, 500)
  tab.click("Continue")
  shown = tab.bounding_box(css(".problem"))
  expect 0.0 < shown.y and shown.y + shown.height < 500.0
}

test "scanning a new batch's label twice adds one batch" {
  set_time_limit(120s)
  tab = open_tab("/")
  tab.click("Add a batch")
  for _ in 0..2 { scan(tab, "S27 0500") }
  expect labels_on_bench(tab) == ["K41", "N17", "L08", "H23", "S27 0500"]
}

test "a scan on the button that sends a refused label adds no batch" {
  set_time_limit(120s)
  tab = open_tab("/")
  tab.click("Add a batch")
  scan(tab, "K41")
  tab.focus("Put it on the bench")
  scan(tab, "S27 0500")
  expect labels_on_bench(tab) == ["K41", "N17", "L08", "H23"]
}

// The focus goes back to one of these when a dialog that reads a label closes.
test "a scan works no button that leads to a label's field, though her own keys do" {
  set_time_limit(120s)
  tab = open_tab("/")
  tab.click("+10 min")
  opener = each("Add a batch", "Change K41", "Cut short H23", "More for K41", "next")
  tab.focus(if opener == "next" { css(".next .primary") } else { opener })
  expect_no_effect(tab, odd_labels() + ["S27 K41"])
  tab.press("enter")
  if opener == "More for K41" {
    for key in ["r", "enter"] { tab.press(key) }
  }

  expect tab.is_focused(css("dialog input.vial-label"))
}

test "a scan works no tick or button beside a label that was refused" {
  set_time_limit(180s)
  tab = open_tab("/")
  click_all(tab, each<List<Text>>(["Cut short H23"], ["Add a batch"], ["More for H23", "Relabel"]))
  scan(tab, "K41")
  controls = tab.texts(css("dialog button, .warnings label"))
  expect controls.size >= 2
  for control in controls {
    tab.focus(control)
    expect_no_effect(tab, odd_labels() + ["S27 H23"])
  }
}
