import ./examples

fn flaw_of(draft: Draft) -> Text {
  var protocols = examples.all()
  draft.save_to(edit protocols) catch flaw { return flaw.message }
  ""
}

test "saving an untouched draft changes nothing" {
  var protocols = examples.all()
  Draft.editing(examples.all()[each(0..3)]).save_to(edit protocols)
  expect protocols == examples.all()
}

test "a draft needs a name of its own, and whole baths" {
  draft = Draft.copying(Protocol { ..examples.rapid(), reference: "SOP 12" })
  expect flaw_of(draft) == "" and draft.reference == ""
  expect flaw_of(Draft { ..draft, name: " " }) == "Give the protocol a name."
  expect flaw_of(Draft { ..draft, name: "rapid BIOPSY " }) == "Another protocol has that name."
  expect flaw_of(Draft { ..draft, rows: [] }) == "A protocol needs at least one bath."
  expect flaw_of(Draft { ..draft, rows: [Row { id: 0 }] }) == "Bath 1 needs a fluid."
  wrong = each("", "0", "-5", "1.5", "10081")
  expect flaw_of(Draft { ..draft, rows: [Row { id: 0, fluid: "Water", minutes: wrong }] })
    .contains("a time")
  expect flaw_of(Draft { ..draft, rows: [Row { id: 0, fluid: "Water", hands_minutes: wrong }] })
    .contains("hands-on")
}

test "an edited protocol keeps the procedure that it was checked against" {
  checked = Protocol { ..examples.rapid(), reference: "SOP 12" }
  var protocols: List<Protocol> = [checked]
  Draft.editing(checked).save_to(edit protocols)
  expect protocols == [checked]
}

test "a bath that's added after one was removed isn't mistaken for another" {
  var draft = Draft.editing(examples.rapid())
  _ = draft.rows.remove(0)
  draft.add_row()
  expect Set.of(draft.rows.map(row => row.id)).size == 10
}
