import test_tabs { css, open_tab }
import ./steps { add_batch, leave_at, on_card, real_bench_with, table_row }

with test_tabs

test "the changes to come are listed up to the last safe stop" {
  tab = real_bench_with("B1")
  leave_at(tab, "11:15")
  tab.click("4 changes to come")
  expect tab.texts(css(".agenda {table_row}")) == [
    "09:30 B1 Buffer rinse Safe to leave.",
    "09:36 B1 1% osmium tetroxide Begins a stretch that can't be paused.",
    "09:58 B1 Water rinse",
    "10:05 B1 70% ethanol Safe to leave.",
  ]
}

test "a run whose last bath can't be left is safe only once it has ended" {
  set_time_limit(120s)
  tab = open_tab("/")
  tab.click("Real bench")
  tab.click("Protocols")
  tab.click("New protocol")
  tab.type("Name", "Stain")
  tab.type("Fluid 1", "Lead")
  tab.click("Save protocol")
  tab.click("Bench")
  add_batch(tab, "B1", protocol: "Stain (illustrative)")
  leave_at(tab, "09:11")
  expect on_card(tab, "B1", ".where") == "None, so don't start it"
  expect on_card(tab, "B1", ".why") == "Finishing the run would take until 09:12."
  leave_at(tab, "09:12")
  expect on_card(tab, "B1", ".where") == "End of run by 09:12"
  tab.click("2 changes to come")
  expect tab.texts(css(".agenda {table_row}")) == [
    "09:00 B1 Lead Begins a stretch that can't be paused.",
    "09:11 B1 End of run Safe to leave.",
  ]
}

test "running late brings a notice of the clash that it has caused" {
  tab = open_tab("/")
  expect tab.count(css(".clashes")) == 0
  tab.click("+10 min")
  expect tab.has_text(css(".clashes"), "N17 will have to wait until 10:42 for your hands.")
  tab.click(css(".agenda button"))
  expect tab.texts(css(".agenda {table_row}"))[..2]
    == ["10:40 K41 Water rinse 1", "10:42 N17 100% ethanol 1 Waits 2 min for your hands."]
}
