// A batch's run record, in the words that the page, the printout and the CSV file all use. It's
// made from that batch alone, and doesn't depend on the time at which it's read.
import ./batch { Batch, Change, Relabelling, Remark }
import ./older_text { is_written_by_older_rule }
import ./protocol { Seconds, Time, minute }
import ./times
import ./wording

import csv
import fields

// A bath that can't be paused has overrun once it's this far past its time and that of its change.
const tolerated_delay = 5 * minute

// One change, and the bath that it began. What hasn't happened is blank.
pub data Line {
  number: Int,
  fluid: Text,
  prescribed: Text = "",
  confirmed: Text = "",
  zone: Text = "",
  actual: Text = "",
  label_read: Text = "",
  covered: Text = "",
  operator: Text = "",
}

pub Line is fields.Fields

pub table Kind  | title: Str           | is_deviation: Bool {
  cut_short     | "Cut short"          | true
  begun_early   | "Change begun early" | true
  overran       | "Overran"            | true
  held_too_long | "Held too long"      | true
  exposed       | "Tissue exposed"     | true
  clock_behind  | "Clock read earlier" | true
  withdrawn     | "Withdrawn"          | true
  warned        | "Warning accepted"   | false
  relabelled    | "Relabelled"         | false
  note          | "Note"               | false
}

// Something that a reader of the record should know. `line` is the number of the line that it's
// about.
pub data Finding { at: Time, kind: Kind, line: Int?, text: Text, operator: Text }

pub fn run_number(id: Int, is_practice: Bool) -> Text {
  "{if is_practice { "PRACTICE" } else { "EM" }}-{id.zero_pad(4)}"
}

pub fn status(batch: Batch) -> Text {
  if batch.withdrawal is not none { return "Withdrawn" }
  if batch.is_complete() { return "Complete" }
  if batch.changes.is_empty() { "Not started" } else { "In progress" }
}

// The headings and values at the top of the record.
pub fn particulars(batch: Batch) -> List<(Text, Text)> {
  [
    ("Vial label", batch.label),
    ("Specimen", batch.specimen),
    ("Status", status(batch)),
    ("Protocol", batch.protocol.name),
    (
      "Checked against",
      if is_written_by_older_rule(batch.protocol.reference) {
        batch.protocol.reference
      } else {
        "Nothing: illustrative protocol"
      },
    ),
    ("Time zone", zones(batch).join(", then ")),
  ]
}

// The printout gives its times without their zones, so its heading names each zone in turn.
fn zones(batch: Batch) -> List<Text> {
  printed = batch.changes.map(change => change.at) + findings(batch).map(finding => finding.at)
  var named = List<Text>()
  for at in printed.sorted() {
    zone = "UTC{times.zone(at)}"
    if named.last() != zone { named.push(zone) }
  }

  named
}

pub fn lines(batch: Batch) -> List<Line> {
  List.filled_by(batch.protocol.steps.size + 1, index => line_for(batch, index))
}

fn line_for(batch: Batch, index: Int) -> Line {
  prescribed = batch.protocol.steps.get(index).map(step => times.exact(step.duration())) else ""
  blank = Line { number: index + 1, fluid: batch.place_name(index), prescribed }
  change = batch.changes.get(index) else return blank
  Line {
    ..blank,
    confirmed: times.stamp(change.at),
    zone: times.zone(change.at),
    actual: time_in_bath(batch, index).map(times.exact)
      else if batch.is_open() { "In this bath" } else { "" },
    label_read: change.label_read,
    covered: if change.coverage is :covered { "Yes" } else { "No" },
    operator: change.operator,
  }
}

// It's none until the bath has ended, and stays none if the withdrawal is dated before it began.
fn time_in_bath(batch: Batch, index: Int) -> Seconds? {
  claim if result is some(length) { length >= 0 }

  began = try batch.changes.get(index)
  ended = batch.changes.get(index + 1)?.at else (try batch.withdrawal).at
  if ended < began.at { none } else { ended - began.at }
}

// In order of time.
pub fn findings(batch: Batch) -> List<Finding> {
  // No deviation is left off the record, and none is made up.
  claim every index in 0..batch.changes.size { tells_of_change(result, batch, index) }
  claim every line: Int {
    if has_overrun(batch, line) { tells(result, :overran, line, "") }
  }

  claim every line: Int {
    if was_held_too_long(batch, line) { tells(result, :held_too_long, line, "") }
  }

  claim every finding in result { is_true_of(batch, finding) }
  claim every note in batch.notes { tells_of_remark(result, note, :note) }
  claim every one in batch.relabellings {
    any finding in result { is_entry_for(one, finding) }
  }

  claim if batch.withdrawal is some(reason) { tells_of_remark(result, reason, :withdrawn) }
  claim if is_withdrawn_out_of_order(batch) { tells(result, :clock_behind, batch.changes.size, "") }
  claim every i in 1..result.size { result[i - 1].at <= result[i].at }

  var found = List<Finding>()
  for index in 0..batch.changes.size {
    invariant every earlier in 0..index { tells_of_change(found, batch, earlier) }

    found.append(findings_at_change(batch, index))
  }

  spec of_changes = found
  found.append(batch.relabellings.map(entry_for))
  if batch.withdrawal is some(reason) {
    (at, line, operator) = (reason.at, batch.changes.size, reason.operator)
    found.append(findings_of_delay(batch, line, at, operator))
    if batch.changes.last() is some(last) and at < last.at {
      fluid = batch.place_name(line - 1)
      text = "The clock read earlier than the last change, so the time in {fluid} isn't known."
      found.push(Finding { at, kind: :clock_behind, line, text, operator })
    }

    found.push(finding_of(reason, :withdrawn))
  }

  for note in batch.notes { found.push(finding_of(note, :note)) }
  found.sort_by(finding => finding.at)
  proof still_tells(of_changes, found, batch)
  found
}

fn findings_at_change(batch: Batch, index: Int) -> List<Finding> {
  claim tells_of_change(result, batch, index)
  claim every finding in result { is_true_of(batch, finding) }

  var found = List<Finding>()
  change = batch.changes[index]
  (at, operator) = (change.at, change.operator)
  if early_end_of(batch, index - 1, change) is some((kind, text)) {
    found.push(Finding { at, kind, line: index, text, operator })
  }

  found.append(findings_of_delay(batch, index, at, operator))
  if change.coverage is :exposed(text) {
    found.push(Finding { at, kind: :exposed, line: index + 1, text, operator })
  }

  for warning in change.accepted {
    text = wording.of_warning(warning, at)
    found.push(Finding { at, kind: :warned, line: index + 1, text, operator })
  }

  found
}

// Whether the bath on this line went on too long, before a change or a withdrawal ended it.
fn findings_of_delay(batch: Batch, line: Int, at: Time, operator: Str) -> List<Finding> {
  var found = List<Finding>()
  if overran_text(batch, line - 1) is some(text) {
    found.push(Finding { at, kind: :overran, line, text, operator })
  }

  if held_too_long_text(batch, line - 1) is some(text) {
    found.push(Finding { at, kind: :held_too_long, line, text, operator })
  }

  found
}

// The change at `index` ends the bath on line `index`, and begins the one on the next line.
spec fn tells_of_change(found: [Finding], batch: Batch, index: Int) -> Bool {
  change = batch.changes.get(index) else return false
  (if was_cut_short(batch, index) { tells(found, :cut_short, index, change.early_reason) })
    and (if has_overrun(batch, index) { tells(found, :overran, index, "") })
    and (if was_held_too_long(batch, index) { tells(found, :held_too_long, index, "") })
    and (if change.coverage is :exposed(account) { tells(found, :exposed, index + 1, account) })
    and (if change.accepted.size > 0 { tells(found, :warned, index + 1, "") })
}

proof fn still_tells(fewer: [Finding], more: [Finding], batch: Batch) {
  require every finding in fewer { more.has(finding) }
  claim every index in 0..batch.changes.size {
    if tells_of_change(fewer, batch, index) { tells_of_change(more, batch, index) }
  }
}

spec fn tells(found: [Finding], kind: Kind, line: Int, her_words: Str) -> Bool {
  any one in found {
    one.kind == kind and one.line == line and one.text.ends_with(her_words)
  }
}

spec fn tells_of_remark(found: [Finding], remark: Remark, kind: Kind) -> Bool {
  any one in found {
    one.kind == kind
      and one.at == remark.at
      and one.text == remark.text
      and one.operator == remark.operator
  }
}

spec fn is_entry_for(relabelling: Relabelling, finding: Finding) -> Bool {
  finding.kind == :relabelled
    and finding.at == relabelling.at
    and finding.text == "From {relabelling.from} to {relabelling.to}"
    and finding.operator == relabelling.operator
}

spec fn is_true_of(batch: Batch, finding: Finding) -> Bool {
  line = finding.line else 0
  match finding.kind {
    :cut_short => was_cut_short(batch, line)
    :overran => has_overrun(batch, line)
    :held_too_long => was_held_too_long(batch, line)
    :exposed => batch.changes.get(line - 1) is some(change) and change.coverage is :exposed(_)
    :clock_behind => is_withdrawn_out_of_order(batch) and line == batch.changes.size
    :withdrawn => batch.withdrawal is not none
    :begun_early =>
      batch.changes.get(line) is some(change) and is_written_by_older_rule(change.early_reason)
    :relabelled => any one in batch.relabellings { is_entry_for(one, finding) }
    :warned | :note => true
  }
}

spec fn is_withdrawn_out_of_order(batch: Batch) -> Bool {
  batch.withdrawal is some(reason) and batch.changes.last() is some(last) and reason.at < last.at
}

// A withdrawal has its own finding and reason, so only a change counts as cutting a bath short.
spec fn was_cut_short(batch: Batch, line: Int) -> Bool {
  line < batch.changes.size and time_over(batch, line) is some(over) and over < 0
}

// The change that ends the last bath takes a minute.
spec fn has_overrun(batch: Batch, line: Int) -> Bool {
  bath = batch.protocol.steps.get(line - 1) else return false
  next_change = batch.protocol.steps.get(line)?.hands_minutes else 1
  not bath.is_safe_overnight
    and time_over(batch, line) is some(over)
    and over > (next_change + 5) * 60
}

spec fn was_held_too_long(batch: Batch, line: Int) -> Bool {
  bath = batch.protocol.steps.get(line - 1) else return false
  bath.longest_hours is some(hours)
    and time_over(batch, line) is some(over)
    and bath.minutes * 60 + over > Int(hours) * 3600
}

// How far past its time the bath on this line ran, once a change or a withdrawal has ended it.
spec fn time_over(batch: Batch, line: Int) -> Seconds? {
  began = try batch.changes.get(line - 1)
  ended = batch.changes.get(line)?.at else (try batch.withdrawal).at
  ended - began.at - (try batch.protocol.steps.get(line - 1)).minutes * 60
}

fn finding_of(remark: Remark, kind: Kind) -> Finding {
  Finding { at: remark.at, kind, line: none, text: remark.text, operator: remark.operator }
}

// There's no full stop, which could be taken for part of the label.
fn entry_for(relabelling: Relabelling) -> Finding {
  text = "From {relabelling.from} to {relabelling.to}"
  Finding {
    at: relabelling.at,
    kind: :relabelled,
    line: none,
    text,
    operator: relabelling.operator,
  }
}

// What's to be said, if anything, of a change that was begun before this bath's time was up.
fn early_end_of(batch: Batch, index: Int, ending: Change) -> (Kind, Text)? {
  bath = try batch.protocol.steps.get(index)
  extra = (try time_in_bath(batch, index)) - bath.duration()
  if extra < 0 {
    return (:cut_short, "{bath.fluid}, by {times.exact(-extra)}. Reason: {ending.early_reason}")
  }

  if not is_written_by_older_rule(ending.early_reason) { return none }
  (
    :begun_early,
    "{bath.fluid} ran {times.exact(extra)} over even so. Reason: {ending.early_reason}",
  )
}

fn overran_text(batch: Batch, index: Int) -> Text? {
  bath = try batch.protocol.steps.get(index)
  extra = (try time_in_bath(batch, index)) - bath.duration()
  allowed = batch.protocol.moves()[index + 1].hands + tolerated_delay
  if bath.is_safe_overnight or extra <= allowed { return none }
  "{bath.fluid}, by {times.exact(extra)}."
}

fn held_too_long_text(batch: Batch, index: Int) -> Text? {
  bath = try batch.protocol.steps.get(index)
  (allowed, taken) = (try bath.longest_stay(), try time_in_bath(batch, index))
  if taken <= allowed { return none }
  "{bath.fluid}, with {times.exact(allowed)} allowed and {times.exact(taken)} taken."
}

pub fn to_csv(run: Str, batch: Batch) -> Text {
  var sheet = csv.Writer.for_people(',')
  sheet.write_row(["Run record", run])
  for (heading, value) in particulars(batch) { sheet.write_row([heading, value]) }

  sheet.write_row([""])
  sheet.write_row([
    "No.", "Change to", "Confirmed", "Prescribed", "Actual", "Label read", "Covered", "By",
  ])
  for line in lines(batch) {
    sheet.write_row([
      "{line.number}",
      line.fluid,
      line.confirmed + line.zone,
      line.prescribed,
      line.actual,
      line.label_read,
      line.covered,
      line.operator,
    ])
  }

  sheet.write_row([""])
  sheet.write_row(["No.", "Deviation or note", "Time", "Detail", "By"])
  for finding in findings(batch) {
    number = finding.line.map(line => "{line}") else ""
    stamp = times.stamp(finding.at) + times.zone(finding.at)
    sheet.write_row([number, finding.kind.title, stamp, finding.text, finding.operator])
  }

  // Without this mark, Excel misreads the degree sign.
  "\u{feff}{sheet.take_text()}"
}
