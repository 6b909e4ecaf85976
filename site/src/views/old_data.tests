// What earlier versions of the page saved: before it had breaks, returns, longest stays or
// relabellings, and while an invisible character counted as text.
import test_tabs { css, open_tab, role, wait }
import ../rules/examples
import ../rules/protocol { Protocol }
import ../rules/samples { any_return, change_at, in_osmium, invisible, monday_at }
import ./steps {
  add_break, bench_storing, confirm_covered, findings_of, leave_at, on_card, open_record,
  read_label, relabel, table_row, wait_with_no_tab,
}

import json

with test_tabs

// B1 is due out of 70% ethanol, and she leaves at 16:30 on Friday 2027-03-05.
const saved_bench =
  `{"batches":[[1,{"label":"B1","specimen":"Liver","protocol":{"name":"Standard epoxy",`
    + `"reference":"","steps":[{"fluid":"2.5% glutaraldehyde","stage":"fixation","minutes":120,`
    + `"hands_minutes":2,"is_safe_overnight":true,`
    + `"note":"Fume hood. Cut pieces to 1 mm or less."},`
    + `{"fluid":"Buffer rinse 1","stage":"rinse","minutes":10,"hands_minutes":1,`
    + `"is_safe_overnight":false,"note":""},`
    + `{"fluid":"Buffer rinse 2","stage":"rinse","minutes":10,"hands_minutes":1,`
    + `"is_safe_overnight":true,"note":"Keep at 4 °C if it's left overnight."},`
    + `{"fluid":"1% osmium tetroxide","stage":"osmium","minutes":60,"hands_minutes":2,`
    + `"is_safe_overnight":false,`
    + `"note":"Fume hood and double gloves. Keep dark, and use the osmium waste."},`
    + `{"fluid":"Water rinse 1","stage":"rinse","minutes":10,"hands_minutes":2,`
    + `"is_safe_overnight":false,"note":"The spent osmium goes in its own waste."},`
    + `{"fluid":"Water rinse 2","stage":"rinse","minutes":10,"hands_minutes":1,`
    + `"is_safe_overnight":false,"note":""},`
    + `{"fluid":"1% uranyl acetate","stage":"stain","minutes":45,"hands_minutes":2,`
    + `"is_safe_overnight":false,"note":"Toxic and radioactive. Keep dark."},`
    + `{"fluid":"50% ethanol","stage":"dehydration","minutes":10,"hands_minutes":1,`
    + `"is_safe_overnight":false,"note":""},`
    + `{"fluid":"70% ethanol","stage":"dehydration","minutes":10,"hands_minutes":1,`
    + `"is_safe_overnight":true,"note":"Keep at 4 °C if it's left overnight."},`
    + `{"fluid":"90% ethanol","stage":"dehydration","minutes":10,"hands_minutes":1,`
    + `"is_safe_overnight":false,"note":""},`
    + `{"fluid":"100% ethanol 1","stage":"dehydration","minutes":15,"hands_minutes":1,`
    + `"is_safe_overnight":false,`
    + `"note":"Tissue dries in seconds from here on. Leave a film of fluid over it."},`
    + `{"fluid":"100% ethanol 2","stage":"dehydration","minutes":15,"hands_minutes":1,`
    + `"is_safe_overnight":false,"note":""},`
    + `{"fluid":"Propylene oxide","stage":"solvent","minutes":15,"hands_minutes":2,`
    + `"is_safe_overnight":false,"note":"Fume hood. Highly flammable."},`
    + `{"fluid":"1:2 resin and solvent","stage":"resin","minutes":90,"hands_minutes":2,`
    + `"is_safe_overnight":false,"note":""},`
    + `{"fluid":"2:1 resin and solvent","stage":"resin","minutes":120,"hands_minutes":2,`
    + `"is_safe_overnight":true,"note":"Capped, on the rotator."},`
    + `{"fluid":"Pure resin","stage":"resin","minutes":180,"hands_minutes":3,`
    + `"is_safe_overnight":false,"note":""},`
    + `{"fluid":"Moulds at 60 °C","stage":"curing","minutes":2880,"hands_minutes":10,`
    + `"is_safe_overnight":true,`
    + `"note":"Orient each piece, and put a paper label in its mould."}]},`
    + `"changes":[{"at":1804150800,"operator":"MK","label_read":"B1","coverage":"covered",`
    + `"early_reason":"","accepted":["no_leaving_time"]},`
    + `{"at":1804158060,"operator":"MK","label_read":"B1","coverage":"covered","early_reason":"",`
    + `"accepted":[]},`
    + `{"at":1804158720,"operator":"MK","label_read":"B1","coverage":"covered","early_reason":"",`
    + `"accepted":[]},`
    + `{"at":1804159380,"operator":"MK","label_read":"B1","coverage":"covered","early_reason":"",`
    + `"accepted":[]},`
    + `{"at":1804163040,"operator":"MK","label_read":"B1","coverage":"covered","early_reason":"",`
    + `"accepted":[]},`
    + `{"at":1804163700,"operator":"MK","label_read":"B1","coverage":"covered","early_reason":"",`
    + `"accepted":[]},`
    + `{"at":1804164360,"operator":"MK","label_read":"B1","coverage":"covered","early_reason":"",`
    + `"accepted":[]},`
    + `{"at":1804167120,"operator":"MK","label_read":"B1","coverage":"covered","early_reason":"",`
    + `"accepted":[]},`
    + `{"at":1804167780,"operator":"MK","label_read":"B1","coverage":"covered","early_reason":"",`
    + `"accepted":[]}],"notes":[]}]],"leaves_at":1804264200,"rests_until":[],"next_id":2}`

test "an older bench opens undamaged, and its batches have no longest stays" {
  set_time_limit(120s)
  wait_with_no_tab(4 * 24h)
  tab = bench_storing(saved_bench)
  expect tab.count(css(".grave, .break")) == 0
  expect tab.texts(css(".back")) == ["Mon 2027-03-08 08:00"]
  expect on_card(tab, "B1", ".where") == "2:1 resin and solvent by 11:34"
  open_record(tab, "EM-0001")
  expect tab.texts(css(".findings p"))
    == ["No leaving time is set, so a late finish can't be ruled out."]
}

test "an older bench has no relabellings, and its batch can be relabelled" {
  set_time_limit(120s)
  wait_with_no_tab(4 * 24h)
  tab = bench_storing(saved_bench)
  expect on_card(tab, "B1", ".place b") == "70% ethanol"
  open_record(tab, "EM-0001")
  expect tab.texts(css(".findings b")) == ["Warning accepted, no. 1"]
  tab.click("Bench")
  relabel(tab, "B1", "S27-0412")
  tab.reload()
  expect tab.count(css(".grave")) == 0
  expect on_card(tab, "S27-0412", ".place b") == "70% ethanol"
  open_record(tab, "EM-0001")
  expect tab.texts(css(".findings li"))[1..]
    == ["Relabelled From B1 to S27-0412 2027-03-05 09:00:00, MK"]
}

test "an older protocol opens undamaged, with no longest stay" {
  tab = open_tab("/")
  (_, some(rest)) = saved_bench.cut_text(`"protocol":`) else panic("the batch has a protocol")
  tab.store(:unsent, "protocols", "[{rest.cut_text(`,"changes"`).0}]")
  tab.reload()
  tab.click("Protocols")
  expect tab.count(css(".grave")) == 0
  expect tab.texts(css(".protocol li:nth-child(15)"))
    == ["2:1 resin and solvent overnight stop 2 h"]
}

// A bench as the page saved it when these labels all counted as different, and none as blank. Each
// batch went into its fixative at 08:00.
const labels_of_old: List<Text> = ["K 11", "K  11", "\u{200b}"]

const batch_of_old =
  `{"label":"LABEL","specimen":"Liver","protocol":{"name":"Fix only","reference":"",`
    + `"steps":[{"fluid":"Fixative","stage":"fixation","minutes":30,"hands_minutes":1,`
    + `"is_safe_overnight":true,"note":""},{"fluid":"Buffer","stage":"rinse","minutes":10,`
    + `"hands_minutes":1,"is_safe_overnight":true,"note":""}]},"changes":[{"at":1803888000,`
    + `"operator":"MK","label_read":"LABEL","coverage":"covered","early_reason":"","accepted":[]}],`
    + `"notes":[]}`

fn bench_of_old() -> Text {
  batches = List.filled_by(3, i => "[{i + 1},{batch_of_old.replace("LABEL", labels_of_old[i])}]")
  `{"batches":[` + batches.join(",") + `],"leaves_at":1803920400,"rests_until":[],"next_id":4}`
}

test "a saved bench with look-alike labels opens, and each batch can be changed or withdrawn" {
  set_time_limit(120s)
  tab = bench_storing(bench_of_old())
  expect tab.count(css(".batch")) == 3 and tab.count(css(".grave")) == 0
  for label in labels_of_old {
    tab.click(css("[aria-label='Change {label}']"))
    read_label(tab, label)
    confirm_covered(tab)
    expect on_card(tab, label, ".place b") == "Buffer"
  }

  withdrawn = each(0, 1)
  tab.click(css("[aria-label='More for {labels_of_old[withdrawn]}']"))
  tab.click("Withdraw")
  tab.type("Reason for ending this run", "Labelled twice")
  tab.click("Withdraw the batch")
  tab.reload()
  expect tab.count(css(".grave")) == 0
  for index, run in ["EM-0001", "EM-0002"] {
    tab.click("Bench")
    open_record(tab, run)
    status = if index == withdrawn { "Withdrawn" } else { "In progress" }
    expect tab.texts(css(".sheet dd"))[2] == status
    expect tab.texts(css(table_row))[0] == "1 Fixative 2027-03-01 08:00:00 30 min 1 h K 11 Yes MK"
  }
}

test "a bath that was cut short with no reason or name to be seen is still on its record" {
  set_time_limit(120s)
  var bench = in_osmium()
  at = monday_at(9)
  bench.confirm(1, 3, at, change_at(at, label: "B1", reason: "Urgent"), any_return)
  saved =
    json.encode(bench).replace(`"Urgent"`, "\"{invisible}\"").replace(`"MK"`, "\"{invisible}\"")
  tab = bench_storing(saved)
  wait(5m)
  expect tab.count(css(".grave")) == 0
  tab.click("Change B1")
  read_label(tab, "B1")
  expect tab.value("Done by") == ""
  tab.type("Done by", "MK")
  confirm_covered(tab)
  expect on_card(tab, "B1", ".place b") == "70% ethanol"
  expect findings_of(tab, "EM-0001").map(text => text.replace(invisible, "?"))
    == ["Cut short, no. 3 1% osmium tetroxide, by 20 min. Reason: ? 2027-03-01 09:00:00, ?"]
}

test "a saved protocol with such text opens, and a new batch's record calls it illustrative" {
  set_time_limit(120s)
  var saved = Protocol { ..examples.rapid(), name: invisible, reference: invisible }
  saved.steps[0].note = invisible
  saved.steps[1].fluid = invisible
  tab = open_tab("/")
  tab.click("Real bench")
  tab.store(:unsent, "protocols", json.encode<List<Protocol>>([saved]))
  leave_at(tab, "17:00")
  tab.click(role(:button, "Add a batch"))
  tab.type("Vial label", "B1")
  tab.type("Specimen", invisible)
  tab.click("Put it on the bench")
  expect tab.texts(css(".next .eyebrow, .next .note, .grave")) == ["B1 is due now"]
  add_break(tab, "12:00", "13:00", name: invisible)
  expect tab.is_visible("Remove a break (12:00 to 13:00)")
  open_record(tab, "EM-0001")
  particulars = tab.texts(css(".sheet dd"))
  expect particulars[1] == "—" and particulars[4] == "Nothing: illustrative protocol"
}
