import test_tabs { css, open_tab, wait }
import ./steps { click_all, make_change, on_card, wait_with_no_tab }

with test_tabs

test "a fast clock waits at each change, and speeds up again after it" {
  tab = open_tab("/")
  tab.click("60×")
  wait(10_750ms)
  expect tab.texts(css(".clock")) == ["10:30:55"]
  expect tab.has_text(css(".practice"), "slowed to real time")
  make_change(tab, "K41")
  wait(2s)
  expect tab.texts(css(".clock")) == ["10:32:55"]
  tab.click("Cut short H23")
  wait(5s)
  expect tab.texts(css(".clock")) == ["10:33:00"]
}

test "the clock can be paused and skipped, and being late with one batch moves no other" {
  tab = open_tab("/")
  tab.click("Pause")
  wait(1m)
  tab.click("Skip to next change")
  expect tab.texts(css(".clock")) == ["10:30:45"]
  tab.click("+10 min")
  make_change(tab, "K41")
  expect tab.texts(css(".batch .countdown")) == [
    "10:00 left, until 10:50",
    "+6:45 over, due 10:34",
    "22:15 left, until 11:03",
    "1:39:15 left, until 12:20",
  ]
  tab.click("Start over")
  tab.click("Reset practice")
  expect on_card(tab, "K41", ".countdown") == "0:45 left, until 10:30"
}

test "the real bench has the real time, and nothing of the practice" {
  tab = open_tab("/")
  tab.click("+10 min")
  tab.click("Real bench")
  expect tab.count(css(".batch, .practice")) == 0
  other = open_tab("/")
  expect other.texts(css(".clock")) == ["09:00:00"]
  other.click("Practice")
  tab.reload()
  expect tab.texts(css(".clock")) == ["09:00:00"] and other.texts(css(".clock")) == ["10:40:00"]
}

test "practice opens with a safe stop for every batch, whatever the day" {
  set_time_limit(180s)
  for _ in 0..7 {
    wait_with_no_tab(24h)
    tab = open_tab("/")
    click_all(tab, ["Start over", "Reset practice"])
    expect tab.count(css(".stop")) == 4 and tab.count(css(".stop.late")) == 0
    tab.close()
  }
}
