// A barcode scanner is a keyboard, and she may scan any vial at any point in a dialog.
import test_tabs { BrowserTab, css, open_tab, role, wait }
import ./steps {
  add_batch, click_all, confirm_covered, give_reason, labels_on_bench, leave_at, on_card,
  open_record, problem, real_bench_with, reopened_after, scan, state_of,
}

with test_tabs

// MK started the first at 09:00, this long ago, and the other hasn't been started.
fn two_vials(
  started: Str = "S27 0412",
  other: Str = "S27 0999",
  ago: Duration = 30m,
) -> BrowserTab {
  first = real_bench_with(started)
  add_batch(first, other)
  reopened_after(first, ago)
}

test "further scans leave a change waiting, and she can finish it by keyboard" {
  set_time_limit(120s)
  tab = two_vials()
  tab.click("Change S27 0412")
  for label in ["S27 0412", "S27 0412", "S27 0412", "S27 0999"] { scan(tab, label) }
  expect on_card(tab, "S27 0412", ".place b") == "2.5% glutaraldehyde"
  expect not tab.is_checked("Yes, throughout") and not tab.is_checked("No, it was exposed")
  expect tab.value("Done by") == "MK"

  wait(1m)
  for key in ["tab", "space", "tab", "tab", "tab", "enter"] { tab.press(key) }
  expect on_card(tab, "S27 0412", ".countdown") == "5:00 left, until 09:36"
  open_record(tab, "EM-0001")
  expect tab.texts(css(".changes td")).filter(text => text.starts_with("2027"))
    == ["2027-03-01 09:00:00", "2027-03-01 09:31:00"]
}

// A letter, and then every mix of up to two letters and keys that can work a control.
fn odd_labels() -> List<Text> {
  keys: List<Text> = ["", "é", " ", "\t"]
  keys.flat_map(first => keys.map(second => "S{first}{second}"))
}

fn expect_no_effect(tab: BrowserTab, labels: [Text]) {
  was = state_of(tab)
  for label in labels {
    scan(tab, label)
    expect state_of(tab) == was
  }
}

// H23's label has passed, but cutting it short still needs a reason and three ticks.
fn with_checks_owed() -> BrowserTab {
  tab = open_tab("/")
  leave_at(tab, "10:40")
  tab.click("Cut short H23")
  scan(tab, "H23")
  tab
}

fn with_checks_passed() -> BrowserTab {
  tab = with_checks_owed()
  give_reason(tab, "Thin sample")
  for warning in tab.texts(css(".warnings label")) { tab.click(warning) }
  tab.click("Continue")
  tab
}

test "once the label has passed, no run of scans changes anything" {
  set_time_limit(120s)
  tab = if each(true, false) { with_checks_passed() } else { with_checks_owed() }
  expect tab.count(css("dialog")) == 1
  expect_no_effect(tab, odd_labels() + ["H23", " H23", "K41"])
}

test "a scan works no control, even when the change is ready to be confirmed" {
  set_time_limit(180s)
  tab = with_checks_passed()
  tab.click("Yes, throughout")
  for control in [
    "Yes, throughout",
    "No, it was exposed",
    tab.texts(css(".warnings label"))[0],
    "Cancel",
    "Confirm and start the timer",
  ] {
    tab.focus(control)
    expect_no_effect(tab, odd_labels())
  }

  tab.press("enter")
  expect on_card(tab, "H23", ".place b") == "Buffer rinse 1"
}

test "a scan into a field that she has chosen confirms nothing" {
  set_time_limit(120s)
  tab = with_checks_passed()
  tab.click("Yes, throughout")
  tab.focus("Done by")
  scan(tab, "H23")
  expect on_card(tab, "H23", ".place b") == "2.5% glutaraldehyde"
}

test "her own keys work again a second after one that she hit by mistake" {
  set_time_limit(120s)
  tab = with_checks_passed()
  tab.press("y")
  wait(1s)
  for key in ["tab", "space", "enter"] { tab.press(key) }
  expect on_card(tab, "H23", ".place b") == "Buffer rinse 1"
}

test "a change that needs a reason and ticks can be made by keyboard" {
  set_time_limit(120s)
  tab = with_checks_owed()
  for key in ["tab", "x", "tab", "space", "tab", "space", "tab", "space", "enter"] {
    tab.press(key)
  }

  for key in ["tab", "down", "tab", "y", "tab", "tab", "tab", "tab", "z", "tab", "tab", "space"] {
    tab.press(key)
  }

  open_record(tab, "PRACTICE-0004")
  expect tab.texts(css(".findings li"))[..2] == [
    "Cut short, no. 1 2.5% glutaraldehyde, by 1 h 50 min. Reason: x 2027-03-01 10:30:00, z",
    "Tissue exposed, no. 2 y 2027-03-01 10:30:00, z",
  ]
}

test "moving the focus doesn't scroll what's still owed off a small screen" {
  set_time_limit(120s)
  tab = with_checks_owed()
  tab.resize(360, 500)
  tab.click("Continue")
  shown = tab.bounding_box(css(".problem"))
  expect 0.0 < shown.y and shown.y + shown.height < 500.0
}

test "scanning a new batch's label twice adds one batch" {
  set_time_limit(120s)
  tab = open_tab("/")
  tab.click("Add a batch")
  for _ in 0..2 { scan(tab, "S27 0500") }
  expect labels_on_bench(tab) == ["K41", "N17", "L08", "H23", "S27 0500"]
}

test "a scan on the button that sends a refused label adds no batch" {
  set_time_limit(120s)
  tab = open_tab("/")
  tab.click("Add a batch")
  scan(tab, "K41")
  tab.focus("Put it on the bench")
  scan(tab, "S27 0500")
  expect labels_on_bench(tab) == ["K41", "N17", "L08", "H23"]
}

// The focus goes back to one of these when a dialog that reads a label closes.
test "a scan works no button that leads to a label's field, though her own keys do" {
  set_time_limit(120s)
  tab = open_tab("/")
  tab.click("+10 min")
  opener = each("Add a batch", "Change K41", "Cut short H23", "More for K41", "next")
  tab.focus(if opener == "next" { css(".next .primary") } else { opener })
  expect_no_effect(tab, odd_labels() + ["S27 K41"])
  tab.press("enter")
  if opener == "More for K41" {
    for key in ["r", "enter"] { tab.press(key) }
  }

  expect tab.is_focused(css("dialog input.vial-label"))
}

test "a scan works no tick or button beside a label that was refused" {
  set_time_limit(180s)
  tab = open_tab("/")
  click_all(tab, each<List<Text>>(["Cut short H23"], ["Add a batch"], ["More for H23", "Relabel"]))
  scan(tab, "K41")
  controls = tab.texts(css("dialog button, .warnings label"))
  expect controls.size >= 2
  for control in controls {
    tab.focus(control)
    expect_no_effect(tab, odd_labels() + ["S27 H23"])
  }
}

// From here on, each scan has to be read by itself, though the label before it was refused.

const not_its_label = "That isn't this batch's label. Check which vial you're holding."
const in_use = "Another vial on the bench has that label."
const needs_name = "Give your name or initials."

fn wrong_vial(label: Str) -> Text {
  "Wrong vial. That's {label}, another batch on the bench. Put it back."
}

fn has_passed(tab: BrowserTab) -> Bool { tab.is_visible("Did the tissue stay covered?") }

fn label_field() -> Text { css("input.vial-label") }

fn label_shown(tab: BrowserTab) -> Text { tab.value(label_field()) }

test "the right vial passes after wrong ones" {
  set_time_limit(120s)
  tab = two_vials()
  tab.click("Change S27 0412")
  for _ in 0..2 {
    scan(tab, "S27 0999")
    expect problem(tab) == wrong_vial("S27 0999")
  }

  scan(tab, "X7")
  expect problem(tab) == not_its_label
  scan(tab, "S27 0412")
  expect has_passed(tab)
  passed = tab.screen()
  scan(tab, "S27 0999")
  expect tab.screen() == passed

  wait(1m)
  confirm_covered(tab)
  expect on_card(tab, "S27 0412", ".place b") == "Buffer rinse"
  expect on_card(tab, "S27 0412", ".countdown") == "5:00 left, until 09:36"
  open_record(tab, "EM-0001")
  expect tab.texts(css("td.label-read"))[..3] == ["S27 0412", "S27 0412", "—"]
}

test "scanning the wrong vial again doesn't spell the right one" {
  set_time_limit(120s)
  tab = two_vials(started: "11", other: "1")
  tab.click("Change 11")
  for _ in 0..3 {
    scan(tab, "1")
    expect problem(tab) == wrong_vial("1")
  }

  scan(tab, "11")
  expect has_passed(tab)
}

test "a label that the button sent stays in sight, to be scanned over or corrected" {
  set_time_limit(120s)
  tab = two_vials()
  tab.click("Change S27 0412")
  tab.type(css("input.reading"), "S27 0413")
  tab.click("Continue")
  expect problem(tab) == not_its_label and label_shown(tab) == "S27 0413"
  if each(true, false) {
    scan(tab, "S27 0412")
  } else {
    for key in ["end", "backspace", "2", "enter"] { tab.press(key) }
  }

  expect has_passed(tab)
}

test "cutting a bath short takes the right vial after a wrong one, and no scan as its reason" {
  set_time_limit(120s)
  tab = two_vials(ago: 10m)
  tab.click("Cut short S27 0412")
  for label in ["S27 0999", "S27 0412"] { scan(tab, label) }
  expect problem(tab) == "Give a reason for cutting this bath short."
  expect tab.value(css(".early input")) == ""
  owed = tab.screen()
  scan(tab, "S27 0999")
  expect tab.screen() == owed

  give_reason(tab, "Thin")
  tab.click("Continue")
  confirm_covered(tab)
  open_record(tab, "EM-0001")
  expect tab.texts(css(".findings li"))
    == ["Cut short, no. 1 2.5% glutaraldehyde, by 20 min. Reason: Thin 2027-03-01 09:10:00, MK"]
}

test "a batch is added with the label that was scanned last" {
  set_time_limit(120s)
  tab = two_vials()
  tab.click(role(:button, "Add a batch"))
  tab.type("Specimen", "Kidney")
  tab.type("Protocol", "Rapid biopsy (illustrative)")
  tab.click("Vial label")
  scan(tab, "S27 0412")
  expect problem(tab) == in_use
  scan(tab, "S27 0500")
  expect labels_on_bench(tab) == ["S27 0412", "S27 0999", "S27 0500"]
  open_record(tab, "EM-0003")
  expect tab.texts(css(".sheet dd"))[..2] == ["S27 0500", "Kidney"]
  expect tab.has_text(css(".sheet"), "Rapid biopsy")
}

fn begin_relabelling(tab: BrowserTab, label: Str) {
  click_all(tab, ["More for {label}", "Relabel"])
}

fn expect_one_relabelling(tab: BrowserTab) {
  open_record(tab, "EM-0001")
  expect tab.texts(css(".findings li"))
    == ["Relabelled From S27 0412 to S27 0500 2027-03-01 09:30:00, MK"]
}

test "a new label that's waiting for a name isn't doubled by scanning it again" {
  set_time_limit(120s)
  tab = two_vials()
  saved = tab.stored(:unsent, "bench")
  begin_relabelling(tab, "S27 0412")
  scan(tab, "S27 0999")
  expect problem(tab) == in_use
  for _ in 0..2 {
    scan(tab, "S27 0500")
    expect problem(tab) == needs_name
  }

  expect label_shown(tab) == "S27 0500" and tab.value("Relabelled by") == ""
  expect saved is not none and tab.stored(:unsent, "bench") == saved
  tab.type("Relabelled by", "MK")
  tab.click("Relabel the vial")
  expect_one_relabelling(tab)
}

test "a vial is relabelled with the label that was scanned last" {
  set_time_limit(120s)
  tab = two_vials()
  begin_relabelling(tab, "S27 0412")
  tab.type("Relabelled by", "MK")
  tab.click("New label")
  scan(tab, "S27 0999")
  expect problem(tab) == in_use
  scan(tab, "S27 0500")
  expect_one_relabelling(tab)
}

// Each place in Practice that refuses a label, or holds it up.
type Place = changing | adding | adding_without_protocols | relabelling | relabelling_unnamed

// The field that comes after the label's.
fn next_field() -> Text { css("dialog input:not(.vial-label, [type=checkbox])") }

// She has filled in other fields and ticks, which no scan may disturb.
fn open_at(place: Place) -> BrowserTab {
  tab = open_tab("/")
  match place {
    :changing => {
      leave_at(tab, "10:40")
      tab.click("Cut short H23")
      tab.click(css(".warnings label", showing: "H23 wouldn't"))
    }
    :adding => {
      tab.click(role(:button, "Add a batch"))
      tab.type("Protocol", "Rapid biopsy (illustrative)")
    }
    :adding_without_protocols => {
      tab.store(:unsent, "protocols", "[]")
      tab.click(role(:button, "Add a batch"))
    }
    :relabelling | :relabelling_unnamed => begin_relabelling(tab, "H23")
  }

  if place is not :relabelling_unnamed { tab.type(next_field(), "Hers") }
  tab
}

// Some of these would be taken if they were joined, and others refused in other words.
fn refused_at(place: Place) -> List<Text> {
  match place {
    :changing => ["K41", "H2", "3", "é 7"]
    :adding | :relabelling => ["K41", "n17 ", "H23", "\u{200b}"]
    :adding_without_protocols | :relabelling_unnamed => ["K41", "H23", "1", "é 7"]
  }
}

// How a label is sent, and how she then comes back to its field, if she has left it.
type Way =
  | enter
  | button
  | enter_in_next_field
  | back_by_key
  | back_by_click
  | back_by_click_on_text

fn send(tab: BrowserTab, label: Str, way: Way) {
  tab.type(label_field(), label)
  match way {
    :button => tab.click(css("dialog .primary"))
    :enter_in_next_field => tab.press_in(next_field(), "enter")
    else => tab.press("enter")
  }

  if way is :enter | :button | :enter_in_next_field { return }
  tab.click(next_field())
  if way is :back_by_key {
    tab.press("shift+tab")
  } else {
    tab.point_at(label_field(), if way is :back_by_click { 200.0 } else { 26.0 }, 18.0)
    tab.pointer_down()
    tab.pointer_up()
  }
}

test "whatever was refused, and however, the next scan does just what it would in an empty field" {
  set_time_limit(300s)
  place = each(Place.all)
  tab = open_at(place)
  labels = refused_at(place)
  var alone = Map<Text, (Text, Text?)>()
  for label in labels {
    tab.type(label_field(), "")
    scan(tab, label)
    expect problem(tab) != "" and label_shown(tab) == label
    alone[label] = state_of(tab)
  }

  for way in Way.all {
    for index, first in labels {
      send(tab, first, way)
      expect state_of(tab) == alone[first]
      second = labels[(index + Int(way)) % labels.size]
      scan(tab, second)
      expect state_of(tab) == alone[second]
    }
  }
}

test "in each place, she can correct a refused label once she has moved the cursor in it" {
  set_time_limit(120s)
  tab = open_at(each(Place.all))
  for (keys, corrected) in [
    ("2", "2"),
    ("end backspace 2", "K42"),
    ("home delete 2", "241"),
    ("right left 2", "K421"),
  ] {
    send(tab, "K41", :button)
    for key in keys.words() { tab.press(key) }
    expect label_shown(tab) == corrected
  }

  // A click moves the cursor too, and a label that she has begun to correct is left as she has it.
  send(tab, "K41", :enter)
  tab.click(label_field())
  tab.press("2")
  for field in [next_field(), label_field()] { tab.click(field) }
  tab.press("3")
  expect label_shown(tab) == "K4123"
}
