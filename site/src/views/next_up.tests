import test_tabs { css, open_tab, wait }
import ./steps { confirm_covered, read_label }

test "the page leads from one change to the next" with test_tabs {
  tab = open_tab("/")
  expect tab.texts(css(".next h2, .next .big")) == ["K41 into Water rinse 1", "0:45"]
  expect tab.is_disabled("Begin the change")
  wait(1m)
  expect tab.texts(css(".next .eyebrow, .next .big")) == ["K41 is due now", "+0:15"]
  tab.click("Begin the change")
  read_label(tab, "K41")
  confirm_covered(tab)
  expect tab.texts(css(".next .eyebrow, .next h2, .next .big"))
    == ["Next, at 10:34", "N17 into 100% ethanol 1", "3:00"]
}
