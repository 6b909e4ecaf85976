import ./views/steps { add_batch, click_all, on_card, open_record, problem, read_label }

import test_tabs { css, open_blank_tab, open_tab }

with test_tabs

test "the example in README.md runs as it's shown" {
  set_time_limit(120s)
  tab = open_tab("/")
  expect tab.texts(css(".clock")) == ["10:30:00"]
  click_all(tab, ["Pause", "Skip to next change", "Begin the change"])
  expect tab.texts(css("dialog h2 .vial-label")) == ["K41"]
  read_label(tab, "N17")
  expect problem(tab) == "Wrong vial. That's N17, another batch on the bench. Put it back."
  read_label(tab, "K41")
  expect tab.value("Done by") == "Trainee"
  tab.click("Yes, throughout")
  tab.click("Confirm and start the timer")
  expect on_card(tab, "K41", ".place b") == "Water rinse 1"
  expect on_card(tab, "K41", ".countdown") == "10:00 left, until 10:40"
  expect on_card(tab, "K41", ".where") == "2:1 resin and solvent by 14:37"
}

test "every screen fits a phone, even with a long label" {
  set_time_limit(120s)
  tab = open_tab("/")
  tab.resize(360, 740)
  add_batch(tab, "EM2027-000123-A-GLOMERULUS-LEFT-KIDNEY")
  for screen in ["Bench", "Run records", "PRACTICE-0005", "Protocols", "Edit Rapid biopsy"] {
    tab.click(screen)
    expect not tab.overflows_horizontally(css("html"))
  }
}

test "times are the device's own, and the record names the zone" {
  tab = open_blank_tab()
  tab.set_time_zone("Asia/Kathmandu")
  tab.visit("/")
  expect on_card(tab, "N17", ".where") == "2:1 resin and solvent by 12:57"
  expect tab.texts(css(".hour"))[0] == "11:00" and tab.value("I must leave at") == "16:30"
  open_record(tab, "PRACTICE-0004")
  expect tab.is_visible("UTC+05:45") and tab.is_visible("2027-03-01 10:20:00")
  tab.click("Real bench")
  tab.click("Bench")
  expect tab.texts(css(".clock")) == ["14:45:00"]
}

test "the page survives random use" {
  set_time_limit(180s)
  open_tab("/").run_random_steps(80)
}
