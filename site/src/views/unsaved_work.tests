import test_tabs
import ./steps { click_all, give_reason, read_label, real_bench_with }

with test_tabs

type Work = protocol | change | note | batch

test "the browser asks before it throws away work in hand" {
  set_time_limit(120s)
  tab = real_bench_with("B1")
  tab.reload()
  expect tab.browser_messages() == []
  match each(Work.all) {
    :protocol => {
      click_all(tab, ["Protocols", "New protocol"])
      tab.type("Name", "Cells")
      tab.click("Bench")
    }
    :change => {
      tab.click("Cut short B1")
      give_reason(tab, "Thin")
      read_label(tab, "B1")
    }
    :note => {
      click_all(tab, ["More for B1", "Add a note"])
      tab.type("Note", "Gone black")
    }
    :batch => {
      tab.click("Add a batch")
      tab.type("Vial label", "B2")
    }
  }

  tab.reload()
  expect tab.browser_messages() == ["Leave site?"]
}
