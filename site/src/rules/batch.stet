// A batch is one vial of tissue, and all that has been recorded about it. Its fields can only be
// written here, and the methods here only add to the record.
import json { Json }
import ./older_text { is_written_by_older_rule }
import ./protocol { Protocol, Seconds, Step, Time }
import ./typed { is_same_label, is_written }
import ./warnings { Warning }

pub type Coverage = covered | exposed(account: Text)

// A fluid change, as the technician confirmed it.
pub data Change {
  at: Time,
  operator: Text,
  label_read: Text,
  coverage: Coverage,
  // Why the bath before this change was ended early.
  early_reason: Text = "",
  // The warnings that she chose to go ahead in spite of.
  accepted: List<Warning> = [],
}

pub data Remark { at: Time, operator: Text, text: Text }

// A new label on the vial. The number of changes that came before it says which label each change
// was checked against. The times can't, since two may be equal, or the clock may have gone back.
pub data Relabelling { at: Time, operator: Text, from: Text, to: Text, changes_before: Int }

// Why a batch, or an entry on its record, isn't taken.
pub type Refusal =
  | closed
  | already_changed
  | clock_went_back
  | wrong_label
  | needs_reason
  | needs_account
  | needs_operator
  | not_warned
  | needs_label
  | label_in_use
  | label_unchanged

// `changes[i]` put the tissue into the bath `protocol.steps[i]`, and one more change ends the run.
// The protocol is the batch's own copy, so a later edit of the original can't reach it.
pub type Batch {
  pub readonly label: Text,
  pub readonly specimen: Text,
  pub readonly protocol: Protocol,
  pub readonly changes: List<Change> = [],
  pub readonly notes: List<Remark> = [],
  pub readonly withdrawal: Remark? = none,
  pub readonly relabellings: List<Relabelling> = [],
}
  claim @changes.size <= @protocol.steps.size + 1
  // allow(slow-guard): She enters each relabelling by hand, so a batch has few.
  claim every i in 0..@changes.size {
    is_same_label(@changes[i].label_read, label_at(i, @relabellings, @label))
  }
  // Every change has a name and any account that it needs, whichever version of the page saved it.
  claim every change in @changes {
    is_written_by_older_rule(change.operator)
      and not (change.coverage is :exposed(account) and not is_written_by_older_rule(account))
  }
  // No label is missing: each relabelling leads to the next, and the last to the present label.
  claim every i in 1..@relabellings.size { @relabellings[i - 1].to == @relabellings[i].from }
  claim if @relabellings.last() is some(last) { last.to == @label }
  claim every one in @relabellings { one.changes_before <= @changes.size }
  claim every i in 1..@changes.size { @changes[i - 1].at <= @changes[i].at }
  // No bath is short unless the record says why.
  claim every i in 1..@changes.size {
    @changes[i].at - @changes[i - 1].at >= @protocol.steps[i - 1].minutes * 60
      or is_written_by_older_rule(@changes[i].early_reason)
  }
  claim every method { keeps_record(old self, self) }
  claim every method { adds_nothing_blank(old self, self) }
  claim every method except [confirm] { @changes == old @changes }
  claim every method except [withdraw] { @withdrawal == old @withdrawal }
  claim every method except [relabel] { @relabellings == old @relabellings }

pub Batch is Json

// All that was on the record is still there, as it was. The label is either still in use, or on the
// record as the next to have been replaced.
pub spec fn keeps_record(was: Batch, now: Batch) -> Bool {
  (now.relabellings.get(was.relabellings.size)?.from else now.label) == was.label
    and now.specimen == was.specimen
    and now.protocol == was.protocol
    and was.changes.size <= now.changes.size
    and was.notes.size <= now.notes.size
    and was.relabellings.size <= now.relabellings.size
    and every i, change in was.changes { now.changes[i] == change }
    and every i, note in was.notes { now.notes[i] == note }
    and every i, one in was.relabellings { now.relabellings[i] == one }
    and (was.withdrawal is none or now.withdrawal == was.withdrawal)
}

// Each new entry has a name that can be seen, and so do its words, wherever it needs any.
spec fn adds_nothing_blank(was: Batch, now: Batch) -> Bool {
  (every i in was.changes.size..now.changes.size {
    change = now.changes[i]
    is_short = i > 0 and change.at - now.changes[i - 1].at < now.protocol.steps[i - 1].minutes * 60
    is_written(change.operator)
      and (if is_short { is_written(change.early_reason) })
      and (if change.coverage is :exposed(account) { is_written(account) })
  })
    and (every i in was.notes.size..now.notes.size { can_be_read(now.notes[i]) })
    and (if was.withdrawal is none and now.withdrawal is some(reason) { can_be_read(reason) })
    and every i in was.relabellings.size..now.relabellings.size {
      is_written(now.relabellings[i].operator)
    }
}

spec fn can_be_read(remark: Remark) -> Bool {
  is_written(remark.text) and is_written(remark.operator)
}

// After so many changes, the batch hasn't been started, is in an overnight bath, or is finished.
pub spec fn can_be_left(batch: Batch, made: Int) -> Bool {
  made == 0
    or made == batch.protocol.steps.size + 1
    or (batch.protocol.steps.get(made - 1) is some(bath) and bath.is_safe_overnight)
}

// The batch is in a stretch that has begun, and that doesn't end before the change into this step.
pub spec fn is_caught(batch: Batch, step: Int) -> Bool {
  batch.changes.size <= step
    and every made in batch.changes.size..=step { not can_be_left(batch, made) }
}

// The label that the vial had for the change with this number.
fn label_at(step: Int, relabellings: [Relabelling], present: Str) -> Text {
  relabellings.first_where(one => step < one.changes_before)?.from else present
}

pub fn Coverage.is_accounted_for(self) -> Bool {
  claim result == not (self is :exposed(account) and not is_written(account))

  match self {
    :covered => true
    :exposed(account) => is_written(account)
  }
}

pub fn Batch.new(label: Str, specimen: Str, take protocol: Protocol) -> Batch {
  Batch { label, specimen, protocol }
}

pub fn Batch.is_complete(self) -> Bool { @changes.size > @protocol.steps.size }

pub fn Batch.is_open(self) -> Bool {
  claim result == (@changes.size <= @protocol.steps.size and @withdrawal is none)

  not @is_complete() and @withdrawal is none
}

pub fn Batch.is_in_bath(self) -> Bool { @is_open() and not @changes.is_empty() }

// The bath that the tissue is in. There's none before the first change, or after the last.
pub fn Batch.bath(self) -> Step? { @protocol.steps.get(@changes.size - 1) }

// The bath that comes next. There's none if all that's left is to take the tissue out.
pub fn Batch.next_bath(self) -> Step? { @protocol.steps.get(@changes.size) }

// Where the change with this number puts the tissue.
pub fn Batch.place_name(self, step: Int) -> Text {
  claim if 0 <= step < @protocol.steps.size { result == @protocol.steps[step].fluid }

  @protocol.steps.get(step)?.fluid else "End of run"
}

// When the present bath will have had its full time. Nothing counts down: this depends only on when
// the change was confirmed, so it stays true whether or not the page is being shown.
pub fn Batch.due(self) -> Time? {
  spec made = @changes.size
  claim (result is none) == (made == 0 or made > @protocol.steps.size)
  claim if result is some(due) {
    due == @changes[made - 1].at + @protocol.steps[made - 1].minutes * 60
  }

  (try @changes.last()).at + (try @bath()).duration()
}

// How much time the present bath would lose if it ended now.
pub fn Batch.time_left(self, now: Time) -> Seconds { max((@due() else now) - now, 0) }

// Records the change into bath number `step`. Naming the step stops a second press, or a second
// tab, from moving the batch on twice.
pub fn Batch.confirm(edit self, step: Int, change: Change) {
  spec was = old self
  claim succeeds == can_confirm(was, step, change)
  claim if fails { identical(self, was) } else { @changes == was.changes + [change] }

  if not @is_open() { fail Refusal.closed }
  if step != @changes.size { fail Refusal.already_changed }
  if @changes.last() is some(last) and change.at < last.at { fail Refusal.clock_went_back }
  if not is_same_label(change.label_read, @label) { fail Refusal.wrong_label }
  if @time_left(change.at) > 0 and not is_written(change.early_reason) { fail Refusal.needs_reason }
  if not change.coverage.is_accounted_for() { fail Refusal.needs_account }
  if not is_written(change.operator) { fail Refusal.needs_operator }
  @changes.push(change)
}

pub spec fn can_confirm(batch: Batch, step: Int, change: Change) -> Bool {
  batch.is_open()
    and step == batch.changes.size
    and is_same_label(change.label_read, batch.label)
    and change.coverage.is_accounted_for()
    and is_written(change.operator)
    and (step == 0 or batch.changes[step - 1].at <= change.at)
    and (step == 0
      or is_written(change.early_reason)
      or change.at - batch.changes[step - 1].at >= batch.protocol.steps[step - 1].minutes * 60)
}

// A note is also how a mistake on the record is corrected, so a closed run can take one.
pub fn Batch.add_note(edit self, note: Remark) {
  claim succeeds == (is_written(note.text) and is_written(note.operator))
  claim if fails { identical(self, old self) } else { @notes == old @notes + [note] }

  check_remark(note)
  @notes.push(note)
}

pub fn Batch.relabel(edit self, label: Str, operator: Str, at: Time) {
  claim succeeds == can_relabel(old self, label, operator)
  claim if fails {
    identical(self, old self)
  } else {
    is_relabelled(old self, self, label, operator, at)
  }

  if not @is_open() { fail Refusal.closed }
  if not is_written(label) { fail Refusal.needs_label }
  if label == @label { fail Refusal.label_unchanged }
  if not is_written(operator) { fail Refusal.needs_operator }
  @relabellings.push(Relabelling {
    at,
    operator,
    from: @label,
    to: label,
    changes_before: @changes.size,
  })

  @label = label
}

// The labels are compared exactly, so that she can put right a capital.
pub spec fn can_relabel(batch: Batch, label: Str, operator: Str) -> Bool {
  batch.is_open() and is_written(label) and label != batch.label and is_written(operator)
}

// The batch has its new label, and one more entry, which says so.
pub spec fn is_relabelled(was: Batch, now: Batch, label: Str, operator: Str, at: Time) -> Bool {
  now.label == label
    and now.relabellings.size == was.relabellings.size + 1
    and now.relabellings.last() is some(entry)
    and entry.from == was.label
    and entry.to == label
    and entry.operator == operator
    and entry.at == at
    and now.changes == was.changes
    and now.notes == was.notes
    and now.withdrawal == was.withdrawal
}

// Ends the run before its last step.
pub fn Batch.withdraw(edit self, reason: Remark) {
  claim succeeds == can_withdraw(old self, reason)
  claim if fails { identical(self, old self) } else { @withdrawal == reason }

  if not @is_open() { fail Refusal.closed }
  check_remark(reason)
  @withdrawal = reason
}

// The time doesn't come into it, since this is her only way out once a stamp is wrong.
pub spec fn can_withdraw(batch: Batch, reason: Remark) -> Bool {
  batch.is_open() and is_written(reason.text) and is_written(reason.operator)
}

fn check_remark(remark: Remark) {
  if not is_written(remark.text) { fail Refusal.needs_account }
  if not is_written(remark.operator) { fail Refusal.needs_operator }
}
