import ./samples { change_at, short_protocol }

fn in_fixative() -> Batch {
  var batch = Batch("A1", "Kidney", short_protocol())
  batch.confirm(0, change_at(1000))
  batch
}

test "a bath's time starts when its change is confirmed" {
  expect Batch("A1", "Kidney", short_protocol()).due() is none
  var batch = in_fixative()
  expect batch.due() == 2800 and batch.time_left(2799) == 1 and batch.time_left(9000) == 0
  batch.confirm(1, change_at(9000))
  expect batch.due() == 10_200
}

test "a bath that's short by even a second needs a reason, which is kept" {
  var batch = in_fixative()
  expect batch.confirm(1, change_at(2799)) fails Refusal.needs_reason
  expect batch.confirm(1, change_at(2799, reason: " \u{a0}\n")) fails Refusal.needs_reason
  batch.confirm(1, change_at(2799, reason: "Monolayer"))
  batch.confirm(2, change_at(3999))
  expect batch.changes.map(change => change.early_reason) == ["", "Monolayer", ""]
}

test "the label has to match, and an inner space or a hyphen counts" {
  var batch = in_fixative()
  expect batch.confirm(
    1,
    change_at(3000, label: each("", "A", "A11", "A-1", "A 1")),
  ) fails Refusal.wrong_label
  batch.confirm(1, change_at(3000, label: " a1 "))
}

test "exposed tissue needs an account, and every change needs a name" {
  var batch = in_fixative()
  expect batch.confirm(1, Change {
    ..change_at(3000),
    coverage: :exposed(" "),
  }) fails Refusal.needs_account

  expect batch.confirm(1, Change { ..change_at(3000), operator: "" }) fails Refusal.needs_operator
}

test "a change can't be made twice, skipped or dated before the last" {
  var batch = in_fixative()
  expect batch.confirm(each(0, 2), change_at(3000)) fails Refusal.already_changed
  expect batch.confirm(1, change_at(999, reason: "Early")) fails Refusal.clock_went_back
}

test "a run ends when the tissue leaves its last bath, and then takes only notes" {
  var batch = in_fixative()
  for step in 1..=4 {
    expect batch.is_open()
    batch.confirm(step, change_at(step * 3000))
  }

  remark = Remark { at: 20_000, operator: "MK", text: "Blocks are hard" }
  expect batch.is_complete() and batch.due() is none
  expect batch.confirm(5, change_at(20_000)) fails Refusal.closed
  expect batch.withdraw(remark) fails Refusal.closed
  batch.add_note(remark)
  expect batch.notes == [remark]
}

test "a withdrawal needs a reason, and closes the run" {
  var batch = in_fixative()
  expect batch.withdraw(Remark { at: 1100, operator: "MK", text: "" }) fails Refusal.needs_account
  batch.withdraw(Remark { at: 1100, operator: "MK", text: "Vial broke" })
  expect batch.confirm(1, change_at(3000)) fails Refusal.closed
}

test "a saved record reads back, but not once its reason has been removed" {
  var batch = in_fixative()
  batch.confirm(1, change_at(1200, reason: "Monolayer"))
  saved = json.encode(batch)
  expect json.try_decode<Batch>(saved) == batch
  expect json.try_decode<Batch>(saved.replace("Monolayer", "")) is none
}

test "a relabelling needs a label that differs at all, a name and an open run" {
  var batch = Batch("bx7", "Kidney", short_protocol())
  expect batch.relabel(each("", "   ", "\u{200b}"), "MK", 10) fails Refusal.needs_label
  expect batch.relabel("bx7", "MK", 10) fails Refusal.label_unchanged
  expect batch.relabel("BX8", " ", 10) fails Refusal.needs_operator
  expect batch == Batch("bx7", "Kidney", short_protocol())
  batch.relabel("BX7", "MK", 10)
  expect batch.relabellings
    == [Relabelling { at: 10, operator: "MK", from: "bx7", to: "BX7", changes_before: 0 }]
  batch.withdraw(Remark { at: 20, operator: "MK", text: "Vial broke" })
  expect batch.relabel("BX8", "MK", 30) fails Refusal.closed
}

test "the check wants the new label until the run ends, whatever the clock read" {
  var batch = in_fixative()
  batch.relabel("S27", "MK", each(0, 1000, 3000, 99_000))
  expect batch.due() == 2800
  expect batch.confirm(1, change_at(3000)) fails Refusal.wrong_label
  for step in 1..=4 { batch.confirm(step, change_at(step * 3000, label: "s27")) }
  expect batch.changes.map(change => change.label_read) == ["A1", "s27", "s27", "s27", "s27"]
  expect batch.relabel("S28", "MK", 20_000) fails Refusal.closed
  expect json.try_decode<Batch>(json.encode(batch)) == batch
}

test "a relabelled record doesn't read back once one of its labels has been altered" {
  var batch = in_fixative()
  batch.relabel("B2", "MK", 2000)
  batch.confirm(1, change_at(3000, label: "B2"))
  batch.relabel("C3", "MK", 4000)
  saved = json.encode(batch)
  expect json.try_decode<Batch>(saved) == batch
  (written, altered) = each(
    (`"label_read":"A1"`, `"label_read":"B2"`),
    (`"label_read":"B2"`, `"label_read":"C3"`),
    (`"to":"B2"`, `"to":"D4"`),
    (`"label":"C3"`, `"label":"D4"`),
  )

  expect json.try_decode<Batch>(saved.replace(written, altered)) is none
}
