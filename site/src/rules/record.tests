import json
import messages
import ./protocol { Protocol }
import ./samples { change_at, short_protocol }

with Intl = messages.English {}

fn batch_with(changes: [Change]) -> Batch {
  var batch = Batch("A1", "Kidney", short_protocol())
  for step, change in changes { batch.confirm(step, change) }
  batch
}

fn told(batch: Batch) -> List<Text> {
  findings(batch).map(finding => "{finding.line else 0} {finding.kind.title}: {finding.text}")
}

test "a bath's time runs from its own change to the next" {
  var batch = batch_with([change_at(100), change_at(1965)])
  expect lines(batch).map(line => line.actual) == ["31 min 5 s", "In this bath", "", "", ""]
  batch.withdraw(Remark { at: 2000, operator: "MK", text: "Spilled" })
  expect lines(batch).map(line => line.actual) == ["31 min 5 s", "35 s", "", "", ""]
  expect status(batch) == "Withdrawn" and told(batch) == ["0 Withdrawn: Spilled"]
}

test "a reason is reported even if the bath's time ran out during the change" {
  expect told(batch_with([change_at(0), change_at(1799, reason: "Thin")]))
    == ["1 Cut short: Fixative, by 1 s. Reason: Thin"]
  expect told(batch_with([change_at(0), change_at(1805, reason: "Thin")]))
    == ["1 Change begun early: Fixative ran 5 s over even so. Reason: Thin"]
}

test "only a bath that can't be paused can overrun" {
  expect told(batch_with([change_at(0), change_at(90_000), change_at(91_560)])) == []
  expect told(batch_with([change_at(0), change_at(90_000), change_at(91_561)]))
    == ["2 Overran: Osmium, by 6 min 1 s."]
}

test "an overrun allows for the change that ends the bath, and not the one that began it" {
  var uneven = short_protocol()
  uneven.steps[1].hands_minutes = 9
  uneven.steps[2].hands_minutes = 3
  var batch = Batch("A1", "Kidney", uneven)
  over = each(0, 1)
  for step, at in [0, 1800, 3000 + 8 * minute + over] { batch.confirm(step, change_at(at)) }
  expect told(batch).join("") == ["", "2 Overran: Osmium, by 8 min 1 s."][over]
}

test "a reason for beginning a change early doesn't hide an overrun" {
  expect told(batch_with([change_at(0), change_at(1800), change_at(6600, reason: "Black")])) == [
    "2 Change begun early: Osmium ran 1 h over even so. Reason: Black",
    "2 Overran: Osmium, by 1 h.",
  ]
}

test "withdrawing a batch doesn't hide that its bath had overrun" {
  var batch = batch_with([change_at(0), change_at(1800)])
  batch.withdraw(Remark { at: 75_000, operator: "MK", text: "Not needed" })
  expect told(batch) == ["2 Overran: Osmium, by 20 h.", "0 Withdrawn: Not needed"]
}

test "all but a note, a relabelling and an accepted warning count as deviations" {
  expect Kind.all.filter(kind => not kind.is_deviation) == [:warned, :relabelled, :note]
}

test "the CSV file of a run that had every kind of finding" {
  var batch = Batch("A1", "Kidney", Protocol { ..short_protocol(), reference: "SOP 12" })
  expect status(batch) == "Not started"
  batch.confirm(0, change_at(0))
  batch.confirm(1, Change {
    ..change_at(1200, reason: "Thin"),
    accepted: [:no_leaving_time, :clash("B2", 2400)],
  })

  batch.add_note(Remark { at: 1300, operator: "AB", text: "Gone black" })
  batch.confirm(2, Change {
    ..change_at(3000, label: "a1", reason: "Black"),
    coverage: :exposed("Stuck"),
  })

  batch.relabel("S27", "JT", 3060)
  batch.withdraw(Remark { at: 3060, operator: "AB", text: "Spilled" })
  file = to_csv("EM-0001", batch)
  expect file.starts_with("\u{feff}")
  expect file.replace("\"", "").lines() == [
    "Run record,EM-0001",
    "Vial label,S27",
    "Specimen,Kidney",
    "Status,Withdrawn",
    "Protocol,Short",
    "Checked against,SOP 12",
    "Time zone,UTC+00:00",
    "",
    "No.,Change to,Confirmed,Prescribed,Actual,Label read,Covered,By",
    "1,Fixative,1970-01-01 00:00:00+00:00,30 min,20 min,A1,Yes,MK",
    "2,Osmium,1970-01-01 00:20:00+00:00,20 min,30 min,A1,Yes,MK",
    "3,Water,1970-01-01 00:50:00+00:00,10 min,1 min,a1,No,MK",
    "4,Ethanol,,10 min,,,,",
    "5,End of run,,,,,,",
    "",
    "No.,Deviation or note,Time,Detail,By",
    "1,Cut short,1970-01-01 00:20:00+00:00,Fixative, by 10 min. Reason: Thin,MK",
    "2,Warning accepted,1970-01-01 00:20:00+00:00,No leaving time is set, so a late finish can't be ruled out.,MK",
    "2,Warning accepted,1970-01-01 00:20:00+00:00,This vial and B2 would both need changing at 00:40.,MK",
    ",Note,1970-01-01 00:21:40+00:00,Gone black,AB",
    "2,Change begun early,1970-01-01 00:50:00+00:00,Osmium ran 10 min over even so. Reason: Black,MK",
    "2,Overran,1970-01-01 00:50:00+00:00,Osmium, by 10 min.,MK",
    "3,Tissue exposed,1970-01-01 00:50:00+00:00,Stuck,MK",
    ",Relabelled,1970-01-01 00:51:00+00:00,From A1 to S27,JT",
    ",Withdrawn,1970-01-01 00:51:00+00:00,Spilled,AB",
  ]
}

type Entry = change | note | relabelling | withdrawal

test "the heading names a zone exactly if the record has a time in it" (entries: List<Entry>) {
  var batch = batch_with([])
  for at, entry in entries {
    remark = Remark { at, operator: "MK", text: "Spilled" }
    match entry {
      :note => batch.add_note(remark)
      _ if not batch.is_open() => continue
      :change =>
        batch.confirm(batch.changes.size, change_at(at, label: batch.label, reason: "Thin"))
      :relabelling => batch.relabel("S{at}", "MK", at)
      :withdrawal => batch.withdraw(remark)
    }
  }

  expect particulars(batch).has(("Time zone", if entries.is_empty() { "" } else { "UTC+00:00" }))
}

type Readings = List<i16> where it.size <= 4

test "whatever the clock has read, a batch can be withdrawn, and no length is negative" (
  readings: Readings,
  withdrawn_at: i16,
) {
  var batch = batch_with([])
  for step, at in readings.sorted() { batch.confirm(step, change_at(at, reason: "Thin")) }
  stamps = batch.changes.map(change => change.at)
  expect batch.withdraw(Remark { at: withdrawn_at, operator: "MK", text: "Spilled" }) succeeds
  expect batch.changes.map(change => change.at) == stamps

  written = lines(batch).map(line => line.actual) + findings(batch).map(finding => finding.text)
  expect not written.any(text => text.has('-'))
  last = stamps.last() else return
  expect (lines(batch)[stamps.size - 1].actual == "") == (withdrawn_at < last)
}

test "a spreadsheet can't run a note as a formula" {
  var batch = batch_with([])
  batch.add_note(Remark { at: 0, operator: "MK", text: "=1+1" })
  expect to_csv("EM-0001", batch).contains("'=1+1")
}

test "a label of digits is written as it is, without an apostrophe" {
  var batch = Batch("0012", "Kidney", short_protocol())
  batch.confirm(0, change_at(0, label: "0012"))
  saved = to_csv("EM-0001", batch).replace("\"", "").lines()
  expect saved.has("Vial label,0012")
  expect saved.has("1,Fixative,1970-01-01 00:00:00+00:00,30 min,In this bath,0012,Yes,MK")
}

test "a bath is held too long once it ends after its longest stay, by a change or a withdrawal" {
  var limited = short_protocol()
  limited.steps[0].longest_hours = 24
  var batch = Batch("A1", "Kidney", limited)
  batch.confirm(0, change_at(100))
  expect told(batch) == []
  over = each(0, 1)
  at = 100 + 24 * 3600 + over
  if each(false, true) {
    batch.confirm(1, change_at(at))
  } else {
    batch.withdraw(Remark { at, operator: "MK", text: "Spoiled" })
  }

  expect told(batch).filter(text => text != "0 Withdrawn: Spoiled").join("")
    == ["", "1 Held too long: Fixative, with 24 h allowed and 24 h 1 s taken."][over]
}

test "every label is on the record, even one that's given twice in a second or dated too early" {
  var batch = batch_with([change_at(100)])
  for label in ["B2", "A1", "B2"] { batch.relabel(label, "MK", 200) }
  batch.relabel("C3", "MK", 50)
  expect findings(batch).map(finding => "{finding.at} {finding.text}")
    == ["50 From B2 to C3", "200 From A1 to B2", "200 From B2 to A1", "200 From A1 to B2"]
}

test "a saved record whose words can't be seen reads back, and says all that it did" {
  var batch = Batch("A1", "Kidney", Protocol { ..short_protocol(), name: "@", reference: "@" })
  batch.confirm(0, Change { ..change_at(0), operator: "@", coverage: :exposed("@") })
  batch.confirm(1, change_at(60, reason: "@"))
  batch.confirm(2, change_at(1300, reason: "@"))
  batch.relabel("B2", "@", 1400)
  batch.add_note(Remark { at: 1500, operator: "@", text: "@" })
  batch.withdraw(Remark { at: 1600, operator: "@", text: "@" })
  seen = json.encode(batch).replace("@", "QQ").replace("Osmium", "QQ")

  // A row that has an invisible character gets quotes, which aren't part of what it says.
  said = [seen, seen.replace("QQ", "\u{200b}")].map(
    saved => to_csv("EM-0001", json.decode<Batch>(saved)).replace("\"", "")
  )
  expect said[0].contains("Change begun early") and said[1] == said[0].replace("QQ", "\u{200b}")
}
