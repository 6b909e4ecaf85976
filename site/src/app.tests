import ./views/steps { add_batch, on_card, open_record }

import test_tabs { css, open_blank_tab, open_tab }

with test_tabs

test "every screen fits a phone, even with a long label" {
  set_time_limit(120s)
  tab = open_tab("/")
  tab.resize(360, 740)
  add_batch(tab, "EM2027-000123-A-GLOMERULUS-LEFT-KIDNEY")
  for screen in ["Bench", "Run records", "PRACTICE-0005", "Protocols", "Edit Rapid biopsy"] {
    tab.click(screen)
    expect not tab.overflows_horizontally(css("html"))
  }
}

test "times are the device's own, and the record names the zone" {
  tab = open_blank_tab()
  tab.set_time_zone("Asia/Kathmandu")
  tab.visit("/")
  expect on_card(tab, "N17", ".where") == "2:1 resin and solvent by 12:57"
  expect tab.texts(css(".hour"))[0] == "11:00" and tab.value("I must leave at") == "16:30"
  open_record(tab, "PRACTICE-0004")
  expect tab.is_visible("UTC+05:45") and tab.is_visible("2027-03-01 10:20:00")
  tab.click("Real bench")
  tab.click("Bench")
  expect tab.texts(css(".clock")) == ["14:45:00"]
}

test "the page survives random use" {
  set_time_limit(180s)
  open_tab("/").run_random_steps(80)
}
