import test_tabs { css, open_tab, wait }
import ./steps { add_batch, leave_at, on_card, problem, real_bench_with }

with test_tabs

test "a new batch has no timer until it's started, and no plan until there's a leaving time" {
  tab = open_tab("/")
  tab.click("Real bench")
  expect tab.is_visible("The bench is clear")
  add_batch(tab, "A1", protocol: "Acrylic for immunolabelling (illustrative)")
  expect on_card(tab, "A1", ".countdown") == "" and tab.is_visible("When must you leave?")
  tab.click("Start A1")
  expect tab.texts(css(".warnings label"))
    == ["No leaving time is set, so a late finish can't be ruled out."]
  tab.click("Not now")

  // Its first safe stop is 75 minutes of baths and 4 of changes away.
  leave_at(tab, "10:18")
  expect on_card(tab, "A1", ".where") == "None, so don't start it"
  expect on_card(tab, "A1", ".why") == "Going on to Buffer rinse would take until 10:19."
  leave_at(tab, "10:19")
  expect on_card(tab, "A1", ".where") == "Buffer rinse by 10:19"

  // She can't start a second one at the same time.
  add_batch(tab, "A2", protocol: "Acrylic for immunolabelling (illustrative)")
  expect tab.texts(css(".where")) == ["Buffer rinse by 10:19", "None, so don't start it"]
  expect on_card(tab, "A2", ".why") == "Going on to Buffer rinse would take until 10:22."
}

test "the real bench outlasts a reload, and refuses a label that's in use" {
  tab = real_bench_with("B1")
  wait(5s)
  tab.reload()
  expect on_card(tab, "B1", ".countdown") == "29:55 left, until 09:30"
  add_batch(tab, "b1")
  expect problem(tab) == "Another vial on the bench has that label."
}
