import test_tabs { css, open_tab, wait }
import ./steps {
  add_batch, confirm_covered, give_reason, labels_on_bench, leave_at, on_card, problem, read_label,
  real_bench_with,
}

with test_tabs

test "a new batch has no timer until it's started, and no plan until there's a leaving time" {
  tab = open_tab("/")
  tab.click("Real bench")
  expect tab.is_visible("The bench is clear")
  add_batch(tab, "A1", protocol: "Acrylic for immunolabelling (illustrative)")
  expect on_card(tab, "A1", ".countdown") == "" and tab.is_visible("When must you leave?")
  tab.click("Start A1")
  expect tab.texts(css(".warnings label"))
    == ["No leaving time is set, so a late finish can't be ruled out."]
  tab.click("Not now")

  // Its first safe stop is 75 minutes of baths and 4 of changes away.
  leave_at(tab, "10:18")
  expect on_card(tab, "A1", ".where") == "None, so don't start it"
  expect on_card(tab, "A1", ".why") == "Going on to Buffer rinse would take until 10:19."
  leave_at(tab, "10:19")
  expect on_card(tab, "A1", ".where") == "Buffer rinse by 10:19"

  // She can't start a second one at the same time.
  add_batch(tab, "A2", protocol: "Acrylic for immunolabelling (illustrative)")
  expect tab.texts(css(".where")) == ["Buffer rinse by 10:19", "None, so don't start it"]
  expect on_card(tab, "A2", ".why") == "Going on to Buffer rinse would take until 10:22."
}

test "the real bench outlasts a reload, and refuses a label that's in use" {
  tab = real_bench_with("B1")
  wait(5s)
  tab.reload()
  expect on_card(tab, "B1", ".countdown") == "29:55 left, until 09:30"
  add_batch(tab, "b1")
  expect problem(tab) == "Another vial on the bench has that label."
}

test "a label that only looks new is refused, and one that only looks different passes the check" {
  set_time_limit(120s)
  tab = real_bench_with("K 11")
  tab.click("Add a batch")
  for label in ["K  11", "K\u{a0}11", "K 1\u{200b}1"] {
    tab.type("Vial label", label)
    tab.click("Put it on the bench")
    expect problem(tab) == "Another vial on the bench has that label."
  }

  tab.type("Vial label", "\u{200b}")
  tab.click("Put it on the bench")
  expect problem(tab) == "Enter the label that's on the vial."
  tab.click("Cancel")
  add_batch(tab, "K11")
  expect labels_on_bench(tab) == ["K 11", "K11"]

  tab.click("Cut short K 11")
  give_reason(tab, "Thin")
  read_label(tab, "\u{ad}")
  expect problem(tab) == "Enter the label that's on the vial."
  read_label(tab, "K1\u{feff}1")
  expect problem(tab) == "Wrong vial. That's K11, another batch on the bench. Put it back."
  read_label(tab, "k  11")
  confirm_covered(tab)
  expect on_card(tab, "K 11", ".place b") == "Buffer rinse"
}
