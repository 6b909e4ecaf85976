// The bench is every batch, open or closed, and the times for which the technician is away.
import ./away { Away, AwayRefusal, Break }
import ./batch {
  Batch, Change, Refusal, Remark, can_be_left, can_confirm, can_relabel, can_withdraw,
  is_relabelled, is_caught, keeps_record,
}
import ./job { Job, Visit, are_distinct, are_in_order, lasts_after, time_to_stop }
import ./leaving
import ./older_text { is_same_label_by_older_rule }
import ./plan
import ./protocol { Protocol, Time, are_moves_for, hour }
import ./typed { is_same_label, is_written, unless_blank }
import ./warnings { Today, Warning }

import json { Json }

// A batch's id is also the number of its run record.
pub type Bench {
  pub readonly batches: Map<Int, Batch> = Map(),
  pub readonly leaves_at: Time? = none,
  // She can choose to begin no new stretch of a batch until some time.
  rests_until: Map<Int, Time> = Map(),
  next_id: Int = 1,
  breaks: List<Break> = [],
  // When she has said that she'll be back, in place of the usual time.
  returns_at: Time? = none,
}
  claim every id, _ in @batches { id < @next_id }
  // The check of a label would mean nothing if two vials on the bench could share one.
  claim every method {
    every id, one in @batches {
      (old @batches).get(id)?.label == one.label or every other_id, other in @batches {
        id == other_id or not other.is_open() or not is_same_label(one.label, other.label)
      }
    }
  }
  // A saved bench may hold labels that only look alike, so it's held to the older rule.
  // allow(slow-guard): The inner loop runs only for open batches, and there are few of those.
  claim every id, one in @batches {
    if one.is_open() {
      every other_id, other in @batches {
        id == other_id
          or not other.is_open()
          or not is_same_label_by_older_rule(one.label, other.label)
      }
    }
  }
  claim every method except [remove] {
    every id, was in old @batches { @batches.get(id) is some(now) and keeps_record(was, now) }
  }
  claim every method except [set_leaving_time] { @leaves_at == old @leaves_at }
  claim every method except [add_break, remove_break] { @breaks == old @breaks }
  claim every method except [set_return, set_leaving_time] { @returns_at == old @returns_at }
  // Only `confirm` records a change, so there's no way round its warnings.
  claim every method except [confirm] {
    every id, batch in @batches {
      batch.changes.size == ((old @batches).get(id)?.changes.size else 0)
    }
  }

pub Bench is Json

spec fn changes_only(id: Int, was: Bench, now: Bench) -> Bool {
  every other, batch in was.batches { other == id or now.batches.get(other) == batch }
}

pub fn Bench.new() -> Bench { Bench {} }

// The open batch whose vial has this label.
pub fn Bench.labelled(self, label: Str) -> Batch? {
  claim match result {
    some(found) => found.is_open() and is_same_label(found.label, label)
    none => every _, batch in @batches {
      not (batch.is_open() and is_same_label(batch.label, label))
    }
  }

  for _, batch in @batches {
    if batch.is_open() and is_same_label(batch.label, label) { return batch }
  }

  none
}

// Whoever made the latest change, who will probably make the next one too.
pub fn Bench.last_operator(self) -> Text {
  latest = @batches.values().filter_map(batch => batch.changes.last())
  unless_blank(latest.max_by(change => change.at)?.operator else "")
}

// Returns the new batch's id.
pub fn Bench.add(edit self, label: Str, specimen: Str, protocol: Protocol) -> Int {
  claim succeeds == (is_written(label) and (old self).labelled(label) is none)
  claim if fails { identical(self, old self) }
  claim if succeeds {
    not (old @batches).has(result)
      and changes_only(result, old self, self)
      and @batches.get(result) is some(added)
      and added.is_open()
      and added.label == label
      and added.specimen == specimen
      and added.protocol == protocol.for_new_batch()
  }

  if not is_written(label) { fail Refusal.needs_label }
  if @labelled(label) is not none { fail Refusal.label_in_use }
  id = @next_id
  @next_id += 1
  @batches[id] = Batch(label, specimen, protocol.for_new_batch())
  id
}

pub fn Bench.confirm(edit self, id: Int, step: Int, began: Time, change: Change, back_at: Time) {
  // However late this batch is, no other's record is touched.
  claim changes_only(id, old self, self)
  claim if succeeds {
    accepted = warnings.for_record(old @warnings(id, began, change.at, back_at), change.accepted)
    @batches[id].changes == old @batches[id].changes + [Change { ..change, accepted }]
  }

  claim if fails { @batches == old @batches }
  claim succeeds
    == (old @batches.get(id) is some(was)
      and can_confirm(was, step, change)
      and warnings.are_accepted(old @warnings(id, began, change.at, back_at), change.accepted))

  // She can't be committed to staying late unless the record says how late.
  claim if succeeds {
    covers_late_finish(@batches[id].changes[step].accepted, old @batches[id], change.at, @leaves_at)
  }

  standing = @warnings(id, began, change.at, back_at)
  edit batch = @batches.get(id) else fail Refusal.closed
  if not warnings.are_accepted(standing, change.accepted) { fail Refusal.not_warned }
  batch.confirm(step, Change { ..change, accepted: warnings.for_record(standing, change.accepted) })
}

pub fn Bench.add_note(edit self, id: Int, note: Remark) {
  claim changes_only(id, old self, self)
  claim if succeeds { @batches[id].notes == old @batches[id].notes + [note] }
  claim succeeds == ((old @batches).has(id) and is_written(note.text) and is_written(note.operator))

  edit batch = @batches.get(id) else fail Refusal.closed
  batch.add_note(note)
}

pub fn Bench.relabel(edit self, id: Int, label: Str, operator: Str, at: Time) {
  spec is_free = every other_id, other in old @batches {
    other_id == id or not other.is_open() or not is_same_label(other.label, label)
  }

  claim succeeds
    == (is_free and old @batches.get(id) is some(was) and can_relabel(was, label, operator))
  claim if fails { @batches == old @batches }
  claim if succeeds {
    is_relabelled(old @batches[id], @batches[id], label, operator, at)
  }

  claim changes_only(id, old self, self)

  // No countdown moves, and no batch is taken up or put to rest.
  claim every any_id, was in old @batches { @batches[any_id].due() == was.due() }
  claim identical(@rests_until, old @rests_until)

  is_taken = @batches.any(
    (other_id, other) => other_id != id and other.is_open() and is_same_label(other.label, label)
  )
  edit batch = @batches.get(id) else fail Refusal.closed
  if is_taken { fail Refusal.label_in_use }
  batch.relabel(label, operator, at)
}

pub fn Bench.withdraw(edit self, id: Int, reason: Remark) {
  claim changes_only(id, old self, self)
  claim if succeeds { @batches[id].withdrawal == reason }
  claim succeeds == (old @batches.get(id) is some(was) and can_withdraw(was, reason))

  edit batch = @batches.get(id) else fail Refusal.closed
  batch.withdraw(reason)
}

// Forgets a whole run, unless its tissue is in a bath.
pub fn Bench.remove(edit self, id: Int) {
  claim changes_only(id, old self, self)
  claim if old @batches.get(id) is some(batch) and batch.is_open() and batch.changes.size > 0 {
    identical(self, old self)
  } else {
    not @batches.has(id)
  }

  batch = @batches.get(id) else return
  if batch.is_in_bath() { return }
  @batches.retain((other, _) => other != id)
}

// `midnight` is when today ends, which depends on the device's zone.
pub fn Bench.set_leaving_time(edit self, leaves_at: Time, now: Time, midnight: Time) {
  claim succeeds == (leaves_at < midnight or leaves_at - now <= 12 * hour)
  claim if succeeds { @leaves_at == leaves_at } else { @leaves_at == old @leaves_at }

  // A return that has lapsed doesn't come back if she then leaves earlier.
  claim @returns_at
    == if succeeds and old @returns_at is some(at) and at <= leaves_at {
      none
    } else {
      old @returns_at
    }

  // No batch's record changes, and so no countdown does.
  claim identical(@batches, old @batches)

  if not leaving.is_allowed(leaves_at, now, midnight) { fail AwayRefusal.too_far_ahead }
  @leaves_at = leaves_at
  if @returns_at is some(at) and at <= leaves_at { @returns_at = none }
}

// None goes back to the usual time.
pub fn Bench.set_return(edit self, entered: Time?, now: Time) {
  claim succeeds == (if entered is some(at) { is_after_both(at, now, @leaves_at) })
  claim if fails { identical(self, old self) } else { @returns_at == entered }
  claim identical(@batches, old @batches)

  if entered is some(at) and at <= max(now, @leaves_at else now) { fail AwayRefusal.back_too_soon }
  @returns_at = entered
}

// The return that she entered, unless it has lapsed.
pub fn Bench.entered_return(self, now: Time) -> Time? {
  claim every at: Time {
    (result == at) == (@returns_at == at and is_after_both(at, now, @leaves_at))
  }

  at = try @returns_at
  if at > max(now, @leaves_at else now) { at } else { none }
}

spec fn is_after_both(at: Time, now: Time, leaves_at: Time?) -> Bool {
  now < at and (if leaves_at is some(gone) { gone < at })
}

// The breaks that aren't over, in order of their starts.
pub fn Bench.breaks_left(self, now: Time) -> List<Break> {
  claim every one: Break { result.has(one) == (@breaks.has(one) and now < one.end) }

  @breaks.filter(one => one.end > now).sorted_by(one => one.start)
}

// This is also when the breaks that are over are forgotten.
pub fn Bench.add_break(edit self, start: Time, end: Time, name: Str, now: Time) {
  claim succeeds == (start < end and now < end)
  claim if fails { identical(self, old self) }
  claim if succeeds {
    any one in @breaks {
      one.start == start and one.end == end and one.name == name and not (old @breaks).has(one)
    }
  }

  claim every one in old @breaks { one.end <= now or @breaks.has(one) }
  claim identical(@batches, old @batches)

  if end <= start { fail AwayRefusal.break_ends_first }
  if end <= now { fail AwayRefusal.break_is_over }
  id = (@breaks.map(one => one.id).max() else 0) + 1
  @breaks.retain(one => one.end > now)
  @breaks.push(Break { id, start, end, name })
}

pub fn Bench.remove_break(edit self, unwanted: Break) {
  claim every one: Break {
    @breaks.has(one) == ((old @breaks).has(one) and one != unwanted)
  }

  claim identical(@batches, old @batches)

  @breaks.retain(one => one != unwanted)
}

pub fn Bench.rest(edit self, id: Int, until: Time) {
  claim identical(@batches, old @batches)
  claim every other: Int {
    @rests_until.get(other) == if other == id { some(until) } else { old @rests_until.get(other) }
  }

  @rests_until[id] = until
}

pub fn Bench.resting(self, now: Time) -> List<Int> {
  claim every id: Int {
    result.has(id) == (@rests_until.get(id) is some(until) and now < until)
  }

  @rests_until.keys().filter(id => @rests_until[id] > now)
}

pub fn Bench.jobs(self, now: Time) -> List<Job> {
  // The planner gets each open batch once, as it really is, and nothing else.
  claim are_distinct(result)
  claim every job in result {
    @batches.get(job.batch_id) is some(batch) and batch.is_open() and stands_for(job, batch, now)
  }

  claim every id, batch in @batches {
    if batch.is_open() {
      any job in result { job.batch_id == id }
    }
  }

  var jobs = List<Job>()
  for id, batch in @batches {
    invariant are_distinct(jobs) and every job in jobs { not _rest.has(job.batch_id) }

    if not batch.is_open() { continue }
    jobs.push(Job {
      batch_id: id,
      label: batch.label,
      moves: batch.protocol.moves(),
      next: batch.changes.size,
      due: batch.due() else now,
    })
  }

  jobs
}

pub spec fn stands_for(job: Job, batch: Batch, now: Time) -> Bool {
  job.label == batch.label
    and job.next == batch.changes.size
    and job.due == match batch.changes.last() {
      some(last) => last.at + batch.protocol.steps[job.next - 1].minutes * 60
      none => now
    }
    and are_moves_for(job.moves, batch.protocol.steps)
}

pub fn Bench.away(self, now: Time, back_at: Time) -> Away {
  Away { breaks: @breaks_left(now), back_at }
}

// Without a leaving time, no new stretch is planned. The caller says when she's back, since the
// usual time depends on the device's zone.
pub fn Bench.plan(self, now: Time, back_at: Time) -> List<Visit> {
  claim if @leaves_at is some(leaves_at) {
    result == plan.plan_day(@jobs(now), @resting(now), now, leaves_at, @away(now, back_at))
  }

  claim are_in_order(result, now)
  claim every job in @jobs(now) { plan.is_left_safe(job, result) }

  // It leaves a batch in a bath that won't last only if that was already bound to happen.
  claim every job in @jobs(now) {
    visits = plan.visits_to(job.batch_id, result)
    lasts_after(job, visits, back_at)
      or every visit in visits { is_caught(@batches[job.batch_id], visit.step) }
  }

  // She's kept late, or needed in a break, only for a batch that can't be left anywhere before that
  // change.
  claim every visit in result {
    (@leaves_at is some(leaves_at)
        and visit.end <= leaves_at
        and plan.misses_breaks(visit, @breaks))
      or (@batches.get(visit.batch_id) is some(batch) and is_caught(batch, visit.step))
  }

  plan.plan_day(@jobs(now), @resting(now), now, @leaves_at else now, @away(now, back_at))
}

pub fn Bench.warnings(self, id: Int, began: Time, now: Time, back_at: Time) -> List<Warning> {
  claim every job in @jobs(now) {
    if job.batch_id == id {
      result
        == warnings.before_stretch(job, @jobs(now).filter(one => one.batch_id != id), began, Today {
          now,
          leaves_at: @leaves_at,
          away: @away(now, back_at),
          resting: @resting(now),
        })
    }
  }

  claim if @batches.get(id) is some(batch) { covers_late_finish(result, batch, now, @leaves_at) }

  jobs = @jobs(now)
  job = jobs.first_where(one => one.batch_id == id) else return []
  today = Today { now, leaves_at: @leaves_at, away: @away(now, back_at), resting: @resting(now) }
  warnings.before_stretch(job, jobs.filter(one => one.batch_id != id), began, today)
}

// If a change that's confirmed at this time begins a stretch that can't end by her leaving time, or
// she has set none, one of these warnings says so.
spec fn covers_late_finish(given: [Warning], batch: Batch, at: Time, leaves_at: Time?) -> Bool {
  step = batch.changes.size
  if batch.is_open() and can_be_left(batch, step) {
    warnings.warns_if_late(
      given,
      batch.label,
      at + time_to_stop(batch.protocol.moves(), step),
      leaves_at,
    )
  } else {
    true
  }
}
