import test_tabs { BrowserTab, css, open_tab, role, wait }
import ./steps { add_batch, click_all, on_card, open_record, problem, real_bench_with }

with test_tabs

test "an edit reaches new batches, and not one that's under way" {
  tab = real_bench_with("B1")
  tab.click("Protocols")
  expect tab.texts(css(".protocol .badge")) == ["Illustrative", "Illustrative", "Illustrative"]
  tab.click("Edit Rapid biopsy")
  tab.type(css("[aria-label='Bath 1'] .minutes input"), "600")
  tab.click(css("[aria-label='Bath 1'] .night input"))
  tab.type(css(".reference"), "SOP 12")

  // She's called away in the middle of it.
  tab.click("Bench")
  tab.click("Protocols")
  tab.click("Save protocol")
  tab.reload()
  tab.click("Protocols")
  expect tab.texts(css(".protocol .badge"))[1] == "Checked against SOP 12"
  expect tab.texts(css(".totals"))[1]
    == "24 h 33 min in all. The longest stretch without a stop is 10 h 3 min."
  tab.click("Bench")
  add_batch(tab, "B2", protocol: "Rapid biopsy")
  expect on_card(tab, "B1", ".countdown") == "30:00 left, until 09:30"
  expect on_card(tab, "B2", ".why") == "Going on to Buffer rinse would take until 19:03."
}

test "baths can be added, moved and removed" {
  tab = open_tab("/")
  tab.click("Protocols")
  tab.click("New protocol")
  tab.type("Name", "Cells")
  tab.type("Fluid 1", "Fixative")
  for _ in 0..2 { tab.click("Add a bath") }
  expect tab.is_focused("Fluid 3")
  tab.type("Fluid 3", "Water")
  tab.click("Save protocol")
  expect problem(tab) == "Bath 2 needs a fluid."
  tab.click("Remove bath 2")
  tab.press_in(css("li:has([aria-label='Bath 2']) button:not(.bath *)"), "space")
  tab.press("up")
  tab.press("space")
  tab.type("Fluid 1", "Saline")
  tab.click("Save protocol")
  expect tab.texts(css("[aria-label=Cells] li")) == ["Saline 10 min", "Fixative 10 min"]
}

test "an edit can be discarded, and deleted examples restored" {
  tab = open_tab("/")
  tab.click("Protocols")
  names = tab.texts(css(".protocol h3"))
  tab.click("Edit Rapid biopsy")
  tab.type("Name", "Slow biopsy")
  tab.click("Discard changes")
  for name in names {
    tab.click("Delete {name}")
    tab.click("Delete the protocol")
  }

  tab.click("Bench")
  tab.click("Add a batch")
  tab.click("Put it on the bench")
  expect problem(tab) == "Choose a protocol. You can write one under Protocols."
  tab.click("Cancel")
  tab.click("Protocols")
  tab.click("Restore missing examples")
  expect tab.texts(css(".protocol h3")) == names
}

test "a protocol that's saved in one tab doesn't undo what another has saved" {
  set_time_limit(120s)
  (first, second) = (open_tab("/"), open_tab("/"))
  for tab in [first, second] { click_all(tab, ["Protocols", "Edit Rapid biopsy"]) }

  first.click(css("[aria-label='Bath 1'] .night input"))
  first.click("Save protocol")
  second.type(css("[aria-label='Bath 2'] .minutes input"), "7")
  second.click("Save protocol")
  expect first.texts(css("[aria-label='Rapid biopsy'] li"))[0] == "2.5% glutaraldehyde 30 min"
  expect problem(second)
    == "This protocol has been changed in another tab. Give yours a new name to keep both."
  second.type("Name", "Longer rinse")
  second.click("Save protocol")
  expect first.texts(css(".protocol h3"))
    == ["Standard epoxy", "Rapid biopsy", "Acrylic for immunolabelling", "Longer rinse"]
}

test "restoring the examples keeps an edit that this tab hasn't heard of" {
  tab = open_tab("/")
  click_all(tab, ["Protocols", "Delete Rapid biopsy", "Delete the protocol"])
  edited = tab.stored(:unsent, "protocols").map(text => text.replace("Buffer rinse 1", "Saline"))
  tab.store(:unsent, "protocols", edited, is_heard: false)
  tab.click("Restore missing examples")
  expect tab.texts(css("[aria-label='Standard epoxy'] li"))[1] == "Saline 10 min"
  expect tab.count(css(".protocol")) == 3
}

test "the keyboard can find out what a hands-on time is" {
  tab = open_tab("/")
  click_all(tab, ["Protocols", "New protocol"])
  tab.press_in("Minutes", "tab")
  wait(1s)
  expect tab.texts(role(:tooltip)) == ["The minutes that the change into this bath takes you"]
}

const osmium_minutes = "[aria-label='Bath 3'] .minutes input"

// Saves an edit of Rapid biopsy, and returns what it's then marked as.
fn edit_rapid(tab: BrowserTab, make_edit: fn()) -> Text {
  click_all(tab, ["Protocols", "Edit Rapid biopsy"])
  make_edit()
  tab.click("Save protocol")
  tab.texts(css(".protocol .badge"))[1]
}

test "changing a bath clears the procedure for new batches, and she's told why" {
  set_time_limit(120s)
  tab = open_tab("/")
  tab.click("Real bench")
  _ = edit_rapid(tab, () => tab.type(css(".reference"), "SOP 12"))
  tab.click("Bench")
  add_batch(tab, "B1", protocol: "Rapid biopsy")
  expect edit_rapid(tab, () => tab.type(css(osmium_minutes), "2")) == "Illustrative"
  expect tab.texts(css(".toast[data-kind=warning]")) == [
    "“Checked against” has been cleared, because the baths are no longer those checked against SOP 12. The protocol is illustrative until you name a procedure again. ×",
  ]

  tab.click("Bench")
  add_batch(tab, "B2")
  for (run, cited) in [("EM-0001", "SOP 12"), ("EM-0002", "Nothing: illustrative protocol")] {
    tab.click("Bench")
    open_record(tab, run)
    expect tab.texts(css(".sheet dd"))[4] == cited
  }

  expect edit_rapid(tab, () => tab.type(css(".reference"), "SOP 12")) == "Checked against SOP 12"
}

type Edit = overnight | new_procedure | wording | changed_back

test "only a change of baths that names no other procedure clears it" {
  set_time_limit(120s)
  tab = open_tab("/")
  _ = edit_rapid(tab, () => tab.type(css(".reference"), "SOP 12"))
  made = each(Edit.all)
  marked = edit_rapid(tab, () => match made {
    :overnight => tab.click(css("[aria-label='Bath 3'] .night input"))
    :new_procedure => {
      tab.type(css(osmium_minutes), "2")
      tab.type(css(".reference"), "SOP 13")
    }
    :wording => {
      tab.type("Name", "Quick biopsy")
      tab.type(css("[aria-label='Bath 3'] .remark input"), "Hood 2")
      tab.type(css("[aria-label='Bath 3'] .hands input"), "3")
    }
    :changed_back => for minutes in ["2", "20"] { tab.type(css(osmium_minutes), minutes) }
  })

  expect marked == match made {
    :overnight => "Illustrative"
    :new_procedure => "Checked against SOP 13"
    :wording | :changed_back => "Checked against SOP 12"
  }

  expect tab.count(css(".toast[data-kind=warning]")) == if made is :overnight { 1 } else { 0 }
}

test "a longest stay has to be longer than the bath, and changing it clears the procedure" {
  set_time_limit(120s)
  tab = open_tab("/")
  (longest, resin) =
    (css("[aria-label='Bath 15'] .longest input"), css(".protocol li:nth-child(15)"))
  click_all(tab, ["Protocols", "Edit Standard epoxy"])
  tab.type(css(".reference"), "SOP 12")
  tab.click("Save protocol")
  expect tab.texts(resin) == ["2:1 resin and solvent up to 24 h 2 h"]
  tab.click("Edit Standard epoxy")
  expect tab.value(longest) == "24"
    and tab.is_disabled(css("[aria-label='Bath 14'] .longest input"))
  tab.type(longest, "2")
  tab.click("Save protocol")
  expect problem(tab)
    == "Bath 15 needs a longest stay in whole hours, longer than its minutes, or none."
  tab.type(longest, "3")
  tab.click("Save protocol")
  expect tab.texts(css(".protocol .badge"))[0] == "Illustrative"
  expect tab.texts(resin) == ["2:1 resin and solvent up to 3 h 2 h"]
}
