import ./samples { any_return, change_at, short_protocol }

// A1 and B2 went into fixative at time 0, and are due out of it at 1800.
fn two_batches() -> Bench {
  var bench = Bench()
  bench.set_leaving_time(10_000, 0, 24 * hour)
  for label in ["A1", "B2"] {
    id = bench.add(label, "Kidney", short_protocol())
    bench.confirm(id, 0, 0, change_at(0, label: label), any_return)
  }

  bench
}

test "a label can't be blank, or in use on another open batch" {
  var bench = two_batches()
  expect bench.add(" ", "", short_protocol()) fails Refusal.needs_label
  expect bench.add("a1 ", "", short_protocol()) fails Refusal.label_in_use
  bench.withdraw(1, Remark { at: 5, operator: "MK", text: "Vial broke" })
  expect bench.add("A1", "", short_protocol()) == 3
}

// What a keyboard, a paste or a scanner can put in a label, and what she'd read off the vial.
table Piece       | typed: Str         | read: Str {
  capital         | "K"                | "k"
  small           | "k"                | "k"
  digit           | "1"                | "1"
  hyphen          | "-"                | "-"
  accented        | "\u{e9}"           | "\u{e9}"
  parted_accent   | "E\u{200b}\u{301}" | "\u{e9}"
  space           | " "                | " "
  tab             | "\t"               | " "
  no_break        | "\u{a0}"           | " "
  wide_space      | "\u{3000}"         | " "
  zero_width      | "\u{200b}"         | ""
  byte_order_mark | "\u{feff}"         | ""
  soft_hyphen     | "\u{ad}"           | ""
  direction_mark  | "\u{200e}"         | ""
  filler          | "\u{3164}"         | ""
  group_separator | "\u{1d}"           | ""
}

type Pieces = List<Piece> where it.size <= 6

fn as_typed(pieces: [Piece]) -> Text { pieces.map(piece => piece.typed).join("") }

fn as_read(pieces: [Piece]) -> Text {
  pieces.map(piece => piece.read).join("").words().list().join(" ")
}

test "two labels are the same exactly if they read the same, and blank if there's nothing to read" (
  start: Pieces,
  middles: [Piece; 2],
  end: Pieces,
) {
  (first, second) = (start + [middles[0]] + end, start + [middles[1]] + end)
  var bench = Bench()
  if as_read(first) == "" {
    expect bench.add(as_typed(first), "", short_protocol()) fails Refusal.needs_label
    return
  }

  id = bench.add(as_typed(first), "", short_protocol())
  bench.set_leaving_time(hour, 0, 24 * hour)
  expect bench.add(as_read(first), "", short_protocol()) fails Refusal.label_in_use
  change = change_at(0, label: as_typed(second))
  if as_read(first) == as_read(second) {
    expect bench.add(as_typed(second), "", short_protocol()) fails Refusal.label_in_use
    expect bench.confirm(id, 0, 0, change, any_return) succeeds
  } else {
    expect bench.labelled(as_typed(second)) is none
    expect bench.confirm(id, 0, 0, change, any_return) fails Refusal.wrong_label
  }
}

test "running late on one batch leaves the other's times alone" {
  var bench = two_batches()
  bench.confirm(1, 1, 7000, change_at(7000), any_return)
  expect bench.batches[2] == two_batches().batches[2] and bench.batches[2].due() == 1800
}

test "a stretch can't begin until each of its warnings is accepted" {
  var bench = two_batches()
  bench.confirm(1, 1, 8000, change_at(8000), any_return)
  raised = bench.warnings(2, 8030, 8030, any_return)
  expect raised == [:late("B2", 10_010, 10_000), :clash("A1", 9230)]
  change = change_at(8030, label: "B2")
  expect bench.confirm(
    2,
    1,
    8030,
    Change { ..change, accepted: [raised[each(0, 1)]] },
    any_return,
  ) fails Refusal.not_warned

  bench.confirm(2, 1, 8030, Change { ..change, accepted: raised }, any_return)
  expect bench.batches[2].changes[1].accepted == raised
  expect json.try_decode<Bench>(json.encode(bench)) == bench
}

test "a ticked warning is recorded with its present times, or as it was if it has lapsed" {
  var bench = two_batches()
  bench.confirm(1, 1, 8000, change_at(8000), any_return)
  ticks = bench.warnings(2, 8030, 8030, any_return)
  bench.confirm(2, 1, 8030, Change { ..change_at(8330, label: "B2"), accepted: ticks }, any_return)
  expect bench.batches[2].changes[1].accepted == [:late("B2", 10_250, 10_000), :clash("A1", 9230)]
}

test "the planner is given the open batches, each with its own next change and due time" {
  var bench = two_batches()
  for label in ["C3", "D4"] { _ = bench.add(label, "Liver", short_protocol()) }
  bench.confirm(2, 1, 2000, change_at(2000, label: "B2"), any_return)
  bench.withdraw(3, Remark { at: 5, operator: "MK", text: "Vial broke" })
  expect bench.jobs(2500).map(job => "{job.batch_id} {job.label} {job.next} {job.due}")
    == ["1 A1 1 1800", "2 B2 2 3200", "4 D4 0 2500"]
}

test "a batch rests until its time, whatever leaving times are typed meanwhile" {
  var bench = two_batches()
  bench.rest(1, 80_000)
  for leaves_at in [0, 90_000] { bench.set_leaving_time(leaves_at, 79_999, 24 * hour) }
  expect bench.plan(79_999, any_return).map(visit => visit.batch_id) == [2, 2, 2, 2]
  expect bench.plan(80_000, any_return).size == 8
}

test "a leaving time on a later date is refused if it's more than 12 hours away" {
  var bench = two_batches()
  (now, midnight) = (17 * hour, 24 * hour)
  expect bench.set_leaving_time(29 * hour + 1, now, midnight) fails AwayRefusal.too_far_ahead
  expect bench == two_batches()
  bench.set_leaving_time(29 * hour, now, midnight)
  expect bench.leaves_at == 29 * hour
}

test "a run can't be removed while it's under way, and its number isn't used again" {
  var bench = two_batches()
  bench.withdraw(2, Remark { at: 5, operator: "MK", text: "Vial broke" })
  bench.remove(1)
  bench.remove(2)
  expect bench.batches.keys() == [1]
  expect bench.add("C3", "", short_protocol()) == 3
}

test "the name that's offered is that on the latest change to any batch" {
  var bench = two_batches()
  bench.confirm(2, 1, 2000, Change { ..change_at(2000, label: "B2"), operator: "AB" }, any_return)
  expect bench.last_operator() == "AB" and Bench().last_operator() == ""
}

test "a saved bench doesn't read back if two open vials share a label" {
  saved = json.encode(two_batches())
  expect json.try_decode<Bench>(saved.replace("B2", "C3")) is not none
  expect json.try_decode<Bench>(saved.replace("B2", "a1")) is none
}

test "breaks that are alike are removed one at a time, and each is over at its end" {
  var bench = two_batches()
  expect bench.add_break(50, 100, "Tea", 100) fails AwayRefusal.break_is_over
  for _ in 0..2 { bench.add_break(50, 100, "Tea", 99) }
  bench.remove_break(bench.breaks_left(99)[0])
  expect bench.breaks_left(99) == [Break { id: 2, start: 50, end: 100, name: "Tea" }]
  expect bench.breaks_left(100) == []
}

test "a return is refused unless it's after both now and her leaving time, and then lapses" {
  var bench = two_batches()
  expect bench.set_return(10_000, 0) fails AwayRefusal.back_too_soon
  expect bench.set_return(20_000, 20_000) fails AwayRefusal.back_too_soon
  bench.set_return(20_000, 0)
  bench.set_leaving_time(19_999, 0, 24 * hour)
  expect bench.entered_return(19_999) == 20_000 and bench.entered_return(20_000) is none
  for leaves_at in [20_000, 10_000] { bench.set_leaving_time(leaves_at, 0, 24 * hour) }
  expect bench.entered_return(0) is none
}

test "a vial can't take another open one's label, but can take one that has been given up" {
  var bench = two_batches()
  expect bench.relabel(1, each("B2", " b2", "B\u{200b}2"), "MK", 5) fails Refusal.label_in_use
  expect bench == two_batches()
  bench.relabel(2, "C3", "MK", 5)
  bench.relabel(1, "B2", "MK", 6)
  expect bench.add("c3", "", short_protocol()) fails Refusal.label_in_use
  expect bench.add("A1", "", short_protocol()) == 3
  bench.withdraw(2, Remark { at: 7, operator: "MK", text: "Vial broke" })
  bench.relabel(3, "C3", "MK", 8)
  expect bench.batches.values().map(batch => batch.label) == ["B2", "C3", "C3"]
}

type Label = a1 | b2 | c3
type Act = change | relabel(Label, at: i16)
type Acts = List<(Bool, Act)> where it.size <= 12

test "a bench with relabellings keeps the same times and plan as one without, and reads back" (
  acts: Acts,
) {
  var plain = two_batches(), relabelled = two_batches()
  var labels: List<Text> = ["A1", "B2"]
  for index, (is_first, act) in acts {
    (id, now) = (if is_first { 1 } else { 2 }, index * 100)
    if not plain.batches[id].is_open() { continue }
    match act {
      :change => {
        change_early(edit plain, id, ["A1", "B2"][id - 1], now)
        change_early(edit relabelled, id, labels[id - 1], now)
      }
      :relabel(label, at) => {
        is_in_use = plain.batches[3 - id].is_open() and labels[2 - id].lower_ascii() == label.name
        if is_in_use or labels[id - 1] == label.name {
          expect relabelled.relabel(id, label.name, "MK", at) fails _
        } else {
          relabelled.relabel(id, label.name, "MK", at)
          labels[id - 1] = label.name
        }
      }
    }

    expect relabelled.batches.values().map(batch => batch.label) == labels
    expect relabelled.batches[id].due() == plain.batches[id].due()
    expect relabelled.plan(now, any_return) == plain.plan(now, any_return)
  }

  expect json.try_decode<Bench>(json.encode(relabelled)) == relabelled
}

fn change_early(edit bench: Bench, id: Int, label: Str, at: Time) {
  accepted = bench.warnings(id, at, at, any_return)
  change = Change { ..change_at(at, label: label, reason: "Thin"), accepted }
  bench.confirm(id, bench.batches[id].changes.size, at, change, any_return)
}
