import test_tabs { BrowserTab, css, open_tab, wait }
import ./steps { make_change, on_card, real_bench_with }

with test_tabs

// A closed tab has no ticks to run, so hours pass at once.
fn reopened_after(tab: BrowserTab, away: Duration) -> BrowserTab {
  tab.close()
  wait(away)
  open_tab("/")
}

// Monday at 17:05:00, with a leaving time of 17:00. B1 was started at 09:00, and then changed after
// each of these baths.
fn after_leaving_time(baths: [Duration]) -> BrowserTab {
  var tab = real_bench_with("B1", protocol: "Standard epoxy (illustrative)"), left = 8h + 5m
  for bath in baths {
    tab = reopened_after(tab, bath)
    make_change(tab, "B1")
    left -= bath
  }

  reopened_after(tab, left)
}

// B1 has been in Buffer rinse 2 since 15:00.
fn safe_after_leaving_time() -> BrowserTab { after_leaving_time([5h + 50m, 10m]) }

fn offers(tab: BrowserTab) -> List<Text> { tab.texts(css(".day button")) }

test "when her leaving time passes, she isn't offered a night at the bench" {
  tab = safe_after_leaving_time()
  expect tab.texts(css(".clock")) == ["17:05:00"]
  expect offers(tab) == []
  expect on_card(tab, "B1", ".where") == "Stays in Buffer rinse 2"
  expect not tab.is_visible("B1 is due now")
  tab.click("Change B1")
  expect tab.texts(css(".warnings label"))
    == ["B1 wouldn't be safe to leave until 19:29, 2 h 29 min after the leaving time of 17:00."]
}
