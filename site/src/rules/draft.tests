import ./examples

fn flaw_of(draft: Draft) -> Text {
  var protocols = examples.all()
  _ = draft.save_to(edit protocols) catch flaw { return flaw.message }
  ""
}

test "saving an untouched draft changes nothing" {
  var protocols = examples.all()
  _ = Draft.editing(examples.all()[each(0..3)]).save_to(edit protocols)
  expect protocols == examples.all()
}

test "a draft needs a name of its own, and whole baths" {
  draft = Draft.copying(Protocol { ..examples.rapid(), reference: "SOP 12" })
  expect flaw_of(draft) == "" and draft.reference == ""
  expect flaw_of(Draft { ..draft, name: " " }) == "Give the protocol a name."
  expect flaw_of(Draft { ..draft, name: "\u{200b}" }) == "Give the protocol a name."
  expect flaw_of(Draft { ..draft, name: "rapid BIOPSY " }) == "Another protocol has that name."
  expect flaw_of(Draft { ..draft, rows: [] }) == "A protocol needs at least one bath."
  expect flaw_of(Draft { ..draft, rows: [Row { id: 0 }] }) == "Bath 1 needs a fluid."
  expect flaw_of(Draft { ..draft, rows: [Row { id: 0, fluid: "\u{200b}" }] })
    == "Bath 1 needs a fluid."
  wrong = each("", "0", "-5", "1.5", "10081")
  expect flaw_of(Draft { ..draft, rows: [Row { id: 0, fluid: "Water", minutes: wrong }] })
    .contains("a time")
  expect flaw_of(Draft { ..draft, rows: [Row { id: 0, fluid: "Water", hands_minutes: wrong }] })
    .contains("hands-on")
}

test "an untouched protocol keeps the procedure that it was checked against" {
  checked = Protocol { ..examples.rapid(), reference: "SOP 12" }
  var protocols: List<Protocol> = [checked]
  expect not Draft.editing(checked).save_to(edit protocols)
  expect protocols == [checked]
}

// What Rapid biopsy cites after this edit, if it cited `was`, and whether she's told of a clearing.
fn cited_after(make_edit: fn(edit Draft), was: Str = "SOP 12") -> (Text, Bool) {
  checked = Protocol { ..examples.rapid(), reference: was }
  var protocols: List<Protocol> = [checked], draft = Draft.editing(checked)
  make_edit(edit draft)
  was_cleared = draft.save_to(edit protocols)
  (protocols[0].reference, was_cleared)
}

test "adding, removing, moving or changing a bath clears the procedure" {
  cleared = (Text(""), true)
  expect cited_after(draft => draft.rows.push(Row { id: 10, fluid: "Water" })) == cleared
  expect cited_after(draft => draft.rows.truncate(9)) == cleared
  expect cited_after(draft => draft.rows.swap(5, 6)) == cleared
  expect cited_after(draft => draft.rows[2].fluid = "2% osmium tetroxide") == cleared
  expect cited_after(draft => draft.rows[9].minutes = "721") == cleared
  expect cited_after(draft => draft.rows[0].is_safe_overnight = false) == cleared
  expect cited_after(draft => draft.rows[0].longest_hours = "48") == cleared
}

test "a stage, or another way of writing the same bath, clears nothing" {
  kept = (Text("SOP 12"), false)
  expect cited_after(draft => draft.rows[2].stage = :stain) == kept
  expect cited_after(draft => draft.rows[2].minutes = " 020") == kept
  expect cited_after(draft => draft.rows[2].fluid += " ") == kept
}

fn shorten(edit draft: Draft, naming: Str) {
  draft.rows[2].minutes = "2"
  draft.reference = naming
}

test "a change of baths keeps only a different procedure, and she's told only if one is lost" {
  same = each("SOP 12 ", "sop 12", "SOP 12\u{a0}")
  expect cited_after(draft => shorten(edit draft, same)) == ("", true)
  expect cited_after(draft => shorten(edit draft, "SOP 13")) == ("SOP 13", false)
  expect cited_after(draft => shorten(edit draft, "SOP 12"), was: "") == ("SOP 12", false)
  expect cited_after(draft => shorten(edit draft, ""), was: each("", "SOP 12")) == ("", false)
}

test "a bath that's added after one was removed isn't mistaken for another" {
  var draft = Draft.editing(examples.rapid())
  _ = draft.rows.remove(0)
  draft.add_row()
  expect Set.of(draft.rows.map(row => row.id)).size == 10
}

// What's saved as the longest stay of Standard epoxy's 2:1 resin, which takes 120 minutes.
fn longest_after(typed: Str, is_safe_overnight: Bool = true) -> u32? {
  var protocols = examples.all(), draft = Draft.editing(examples.standard())
  draft.rows[14].longest_hours = typed
  draft.rows[14].is_safe_overnight = is_safe_overnight
  _ = draft.save_to(edit protocols)
  protocols[0].steps[14].longest_hours
}

test "a longest stay is blank, or whole hours that are longer than the bath's minutes" {
  expect longest_after(" 3 ") == 3 and longest_after(each("", " ")) is none
  expect longest_after(each("2", "0", "-3", "2.5", "a day", "9999999999999999")) fails Flaw { .. }
}

test "a bath that isn't safe overnight is saved with no longest stay" {
  expect longest_after(each("24", "2"), is_safe_overnight: false) is none
}
