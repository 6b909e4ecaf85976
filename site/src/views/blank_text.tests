// Text that can't be seen is blank, wherever she enters it.
import test_tabs { BrowserTab, css, open_tab, role, wait }
import ../rules/bench { Bench }
import ../rules/examples
import ../rules/protocol { Protocol }
import ../rules/samples { add_in_osmium, any_return, change_at, monday_at }
import ./steps {
  add_break, bench_storing, click_all, confirm_covered, give_reason, leave_at, on_card, open_record,
  problem, read_label, relabel, withdraw,
}

import json

with test_tabs

const unseen = "\u{200b}"

// B1 goes into osmium at 09:00.
fn in_osmium() -> Bench {
  var bench = Bench()
  add_in_osmium(edit bench, "B1", monday_at(9))
  bench.set_leaving_time(monday_at(17), monday_at(9), monday_at(24))
  bench
}

fn findings(tab: BrowserTab) -> List<Text> {
  open_record(tab, "EM-0001")
  tab.texts(css(".findings li"))
}

test "a bath isn't cut short without a reason and a name that can be seen" {
  set_time_limit(120s)
  tab = bench_storing(json.encode(in_osmium()))
  wait(1m)
  tab.click("Cut short B1")
  give_reason(tab, unseen)
  read_label(tab, "B1")
  expect problem(tab) == "Give a reason for cutting this bath short."
  give_reason(tab, "Urgent{unseen}")
  tab.click("Continue")
  tab.type("Done by", "{unseen} ")
  confirm_covered(tab)
  expect problem(tab) == "Give your name or initials."
  tab.type("Done by", "MK")
  tab.click("No, it was exposed")
  tab.type("What happened", unseen)
  tab.click("Confirm and start the timer")
  expect problem(tab) == "Write down what happened."
  confirm_covered(tab)
  expect findings(tab).map(text => text.replace(unseen, ""))
    == ["Cut short, no. 3 1% osmium tetroxide, by 19 min. Reason: Urgent 2027-03-01 09:01:00, MK"]
}

test "a note, a withdrawal and a relabelling need words that can be seen" {
  set_time_limit(120s)
  tab = bench_storing(json.encode(in_osmium()))
  click_all(tab, ["More for B1", "Add a note"])
  tab.type("Note", unseen)
  tab.click("Add to the record")
  expect problem(tab) == "Write down what happened."
  tab.click("Cancel")
  withdraw(tab, "B1", unseen)
  expect problem(tab) == "Write down what happened."
  tab.click("Cancel")
  relabel(tab, "B1", "B2", operator: unseen)
  expect problem(tab) == "Give your name or initials."
  tab.click("Cancel")
  expect findings(tab) == []
}

test "a protocol that's checked against nothing that can be seen is still illustrative" {
  set_time_limit(120s)
  tab = open_tab("/")
  click_all(tab, ["Protocols", "Edit Rapid biopsy"])
  tab.type(css("input.reference"), unseen)
  tab.click("Save protocol")
  expect tab.texts(css("[aria-label='Rapid biopsy'] .badge")) == ["Illustrative"]
}

test "a bath that was cut short with no reason or name to be seen is still on its record" {
  set_time_limit(120s)
  var bench = in_osmium()
  at = monday_at(9)
  bench.confirm(1, 3, at, change_at(at, label: "B1", reason: "Urgent"), any_return)
  saved = json.encode(bench).replace(`"Urgent"`, "\"{unseen}\"").replace(`"MK"`, "\"{unseen}\"")
  tab = bench_storing(saved)
  wait(5m)
  expect tab.count(css(".grave")) == 0
  tab.click("Change B1")
  read_label(tab, "B1")
  expect tab.value("Done by") == ""
  tab.type("Done by", "MK")
  confirm_covered(tab)
  expect on_card(tab, "B1", ".place b") == "70% ethanol"
  expect findings(tab).map(text => text.replace(unseen, "?"))
    == ["Cut short, no. 3 1% osmium tetroxide, by 20 min. Reason: ? 2027-03-01 09:00:00, ?"]
}

test "a saved protocol with such text opens, and a new batch's record calls it illustrative" {
  set_time_limit(120s)
  var saved = Protocol { ..examples.rapid(), name: unseen, reference: unseen }
  saved.steps[0].note = unseen
  saved.steps[1].fluid = unseen
  tab = open_tab("/")
  tab.click("Real bench")
  tab.store(:unsent, "protocols", json.encode<List<Protocol>>([saved]))
  leave_at(tab, "17:00")
  tab.click(role(:button, "Add a batch"))
  tab.type("Vial label", "B1")
  tab.type("Specimen", unseen)
  tab.click("Put it on the bench")
  expect tab.texts(css(".next .eyebrow, .next .note, .grave")) == ["B1 is due now"]
  add_break(tab, "12:00", "13:00", name: unseen)
  expect tab.is_visible("Remove a break (12:00 to 13:00)")
  open_record(tab, "EM-0001")
  particulars = tab.texts(css(".sheet dd"))
  expect particulars[1] == "—" and particulars[4] == "Nothing: illustrative protocol"
}
