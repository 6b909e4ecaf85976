// Text that can't be seen is blank, wherever she enters it.
import test_tabs { css, open_tab, wait }
import ../rules/samples { in_osmium, invisible }
import ./steps {
  bench_storing, click_all, confirm_covered, findings_of, give_reason, problem, read_label, relabel,
  withdraw,
}

import json

with test_tabs

test "a bath isn't cut short without a reason and a name that can be seen" {
  set_time_limit(120s)
  tab = bench_storing(json.encode(in_osmium()))
  wait(1m)
  tab.click("Cut short B1")
  give_reason(tab, invisible)
  read_label(tab, "B1")
  expect problem(tab) == "Give a reason for cutting this bath short."
  give_reason(tab, "Urgent{invisible}")
  tab.click("Continue")
  tab.type("Done by", "{invisible} ")
  confirm_covered(tab)
  expect problem(tab) == "Give your name or initials."
  tab.type("Done by", "MK")
  tab.click("No, it was exposed")
  tab.type("What happened", invisible)
  tab.click("Confirm and start the timer")
  expect problem(tab) == "Write down what happened."
  confirm_covered(tab)
  expect findings_of(tab, "EM-0001").map(text => text.replace(invisible, ""))
    == ["Cut short, no. 3 1% osmium tetroxide, by 19 min. Reason: Urgent 2027-03-01 09:01:00, MK"]
}

test "a note, a withdrawal and a relabelling need words that can be seen" {
  set_time_limit(120s)
  tab = bench_storing(json.encode(in_osmium()))
  click_all(tab, ["More for B1", "Add a note"])
  tab.type("Note", invisible)
  tab.click("Add to the record")
  expect problem(tab) == "Write down what happened."
  tab.click("Cancel")
  withdraw(tab, "B1", invisible)
  expect problem(tab) == "Write down what happened."
  tab.click("Cancel")
  relabel(tab, "B1", "B2", operator: invisible)
  expect problem(tab) == "Give your name or initials."
  tab.click("Cancel")
  expect findings_of(tab, "EM-0001") == []
}

test "a protocol that's checked against nothing that can be seen is still illustrative" {
  set_time_limit(120s)
  tab = open_tab("/")
  click_all(tab, ["Protocols", "Edit Rapid biopsy"])
  tab.type(css("input.reference"), invisible)
  tab.click("Save protocol")
  expect tab.texts(css("[aria-label='Rapid biopsy'] .badge")) == ["Illustrative"]
}
