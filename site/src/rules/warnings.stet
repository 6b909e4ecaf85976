// What the technician has to be told before she begins a stretch, or cuts a bath short.
import json { Json }
import ./away { Away, Break }
import ./job { Job, Visit, are_distinct, can_stop, follows, time_to_stop }
import ./plan { Stranded, first_clash, owed_visits }
import ./protocol { Time }

pub type Warning =
  | no_leaving_time
  | late(label: Text, safe_at: Time, leaves_at: Time)
  | clash(label: Text, at: Time)
  | in_break(during: Break, at: Time)
  | wont_last(label: Text, runs_out: Time, back_at: Time)

pub Warning is Json

// A warning's times creep as the clock runs, which doesn't make it a new one. Its label stands for
// a batch, and is compared exactly, since a saved bench may have two that look alike.
pub fn Warning.is_same_concern(self, other: Warning) -> Bool {
  match self {
    :no_leaving_time => other is :no_leaving_time
    :late(label, _, _) => other is :late(other_label, _, _) and label == other_label
    :clash(label, _) => other is :clash(other_label, _) and label == other_label
    :in_break(during, _) => other is :in_break(other_break, _) and during == other_break
    :wont_last(label, _, _) => other is :wont_last(other_label, _, _) and label == other_label
  }
}

// The same warning, under the label that its batch has now. The maps have each batch's label by id.
pub fn Warning.relabelled(self, was: Map<Int, Text>, now: Map<Int, Text>) -> Warning {
  match self {
    :late(label, safe_at, leaves_at) => :late(present_label(label, was, now), safe_at, leaves_at)
    :clash(label, at) => :clash(present_label(label, was, now), at)
    :wont_last(label, runs_out, back_at) =>
      :wont_last(present_label(label, was, now), runs_out, back_at)
    :no_leaving_time | :in_break(_, _) => self
  }
}

fn present_label(label: Str, was: Map<Int, Text>, now: Map<Int, Text>) -> Text {
  id = was.keys().first_where(one => was[one] == label) else return label
  now.get(id) else label
}

pub fn are_accepted(warnings: [Warning], accepted: [Warning]) -> Bool {
  claim result == every warning in warnings { is_ticked(warning, accepted) }

  warnings.all(warning => accepted.any(seen => seen.is_same_concern(warning)))
}

// What the record keeps of the warnings that she ticked. Those that still stand have their present
// times. One that has lapsed stays as it was, since she did choose to go ahead in spite of it.
pub fn for_record(standing: [Warning], ticks: [Warning]) -> List<Warning> {
  claim every warning: Warning {
    result.has(warning)
      == (standing.has(warning) or (ticks.has(warning) and not is_ticked(warning, standing)))
  }

  standing.list() + ticks.filter(tick => not standing.any(one => one.is_same_concern(tick)))
}

// A tick counts only for the same kind of warning, about the same batch or break.
pub spec fn is_ticked(warning: Warning, ticks: [Warning]) -> Bool {
  match warning {
    :no_leaving_time => ticks.has(:no_leaving_time)
    :late(label, _, _) => says_late(ticks, label)
    :clash(label, _) => says_clash(ticks, label)
    :in_break(during, _) => says_in_break(ticks, during)
    :wont_last(label, _, _) => says_wont_last(ticks, label)
  }
}

pub spec fn says_late(warnings: [Warning], label: Str) -> Bool {
  any warning in warnings { warning is :late(named, _, _) and named == label }
}

pub spec fn says_clash(warnings: [Warning], label: Str) -> Bool {
  any warning in warnings { warning is :clash(named, _) and named == label }
}

pub spec fn says_in_break(warnings: [Warning], one: Break) -> Bool {
  any warning in warnings { warning is :in_break(named, _) and named == one }
}

pub spec fn says_wont_last(warnings: [Warning], label: Str) -> Bool {
  any warning in warnings { warning is :wont_last(named, _, _) and named == label }
}

// How her day stands at this moment. The batches that are `resting` are to begin no new stretch.
pub data Today { now: Time, leaves_at: Time?, away: Away, resting: List<Int> }

// The warnings for the job's next change, which was taken in hand at `began`. She may confirm it at
// any time from now until its hands-on time is up, so the warnings cover both ends of that.
// In the middle of a stretch, her only choice is to cut a bath short. That moves the changes that
// are left, so it brings their clashes with other vials and with breaks. A change that's due there
// brings no warning.
pub fn before_stretch(job: Job, others: [Job], began: Time, today: Today) -> List<Warning> {
  proved require are_separate(job, others)
  spec now = today.now
  spec begins_stretch = job.next < job.moves.size and can_stop(job, job.next)
  spec is_a_choice = begins_stretch or (job.next < job.moves.size and began < job.due)
  claim if not is_a_choice { result.is_empty() }
  claim begins_stretch or every warning in result { warning is :clash(_, _) | :in_break(_, _) }
  claim if begins_stretch {
    warns_if_late(
      result,
      job.label,
      max(min(began, now) + job.moves[job.next].hands, now) + time_to_stop(job.moves, job.next),
      today.leaves_at,
    )
  }

  claim every warning in result {
    if warning is :late(_, safe_at, deadline) { today.leaves_at == deadline and deadline < safe_at }
  }

  // As she takes the vial in hand, she's told of each batch and each break that its stretch would
  // run into.
  claim if is_a_choice and began == now {
    names_clashes(result, job.stretch_begun_at(now), others, owed_visits(others, now))
      and names_breaks(result, job.stretch_begun_at(now), today.away.breaks)
  }

  if job.is_done() or (job.is_mid_stretch() and began >= job.due) { return [] }
  choice = Choice { job, others, began, today }
  stretch = job.stretch_begun_at(choice.start())
  conflicts = choice.clashes(stretch) + choice.interruptions(stretch)
  if job.is_mid_stretch() { return conflicts }
  choice.late_finishes() + conflicts + choice.strandings()
}

// A change that she could still decide against, with all that its warnings depend on.
type Choice { job: Job, others: List<Job>, began: Time, today: Today }
  claim are_separate(@job, @others)

// No batch is there twice.
spec fn are_separate(job: Job, others: [Job]) -> Bool {
  are_distinct(others) and every other in others { other.batch_id != job.batch_id }
}

// When the change is taken to have started. One that has outrun its hands-on time is taken to be
// just ending, and if the clock has been set back, to be just starting.
fn Choice.start(self) -> Time { min(max(@began, @today.now - @job.hands()), @today.now) }

// The latest that she's expected to confirm the change. The soonest is now.
fn Choice.latest(self) -> Time { @start() + @job.hands() }

// If the batch can't be left before `finish`, and that's late, a warning says so and doesn't make
// it sound any sooner.
pub spec fn warns_if_late(warnings: [Warning], label: Str, finish: Time, leaves_at: Time?) -> Bool {
  match leaves_at {
    none => warnings.has(:no_leaving_time)
    some(deadline) => finish <= deadline or any warning in warnings {
      warning is :late(named, safe_at, limit)
        and named == label
        and limit == deadline
        and finish <= safe_at
    }
  }
}

fn Choice.late_finishes(self) -> List<Warning> {
  spec finish = @latest() + time_to_stop(@job.moves, @job.next)
  claim warns_if_late(result, @job.label, finish, @today.leaves_at)
  claim every warning in result {
    if warning is :late(_, safe_at, limit) { @today.leaves_at == limit and limit < safe_at }
  }

  deadline = @today.leaves_at else return [:no_leaving_time]
  without = owed_visits(@others, @today.now)
  with_stretch = @visits_if_confirmed(@today.now) + @visits_if_confirmed(@latest())
  var warnings = List<Warning>()
  for index, one in [@job].list() + @others {
    invariant index == 0 or warns_if_late(warnings, @job.label, finish, @today.leaves_at)

    safe_at = last_end(with_stretch, one)
      else if one.batch_id == @job.batch_id { @latest() } else { continue }

    // A batch that would be just as late anyway is no reason to hold this one back.
    if safe_at > max(deadline, last_end(without, one) else deadline) {
      warnings.push(:late(one.label, safe_at, deadline))
    }
  }

  warnings
}

// Her own batch is named if it would be left in a bath that won't last, even by rushing the
// stretch. Another is named only if the plan had a safe stop for it when she took this vial in
// hand.
fn Choice.strandings(self) -> List<Warning> {
  claim every warning in result { warning is :wont_last(_, _, _) }

  var left = List<Stranded>()
  for at in [@latest(), @today.now] { left.append(@stranded_with(@job_confirmed_at(at), at)) }

  rushed = @job.after_rushing(@job.stretch_begun_at(@today.now))
  if not rushed.lasts(@today.away.back_at) {
    left.append(@stranded_with(rushed, @today.now).filter(one => one.batch_id == @job.batch_id))
  }

  anyway = @stranded_with(@job, min(@began, @today.now))
  at_stake = @others.filter(other => not anyway.any(one => one.batch_id == other.batch_id))
  ([@job].list() + at_stake).filter_map(one => {
    found = try left.first_where(stranded => stranded.batch_id == one.batch_id)
    Warning.wont_last(one.label, found.runs_out, @today.away.back_at)
  })
}

// The batches that a plan made at this time would strand, if her own were as `own` has it.
fn Choice.stranded_with(self, own: Job, at: Time) -> List<Stranded> {
  proved require own.batch_id == @job.batch_id

  plan.stranded(@bench_with(own), @today.resting, at, @today.leaves_at else @today.now, @today.away)
}

// In the bench's own order, which is how the planner breaks a tie.
fn Choice.bench_with(self, own: Job) -> List<Job> {
  proved require own.batch_id == @job.batch_id
  claim are_distinct(result) and result.has(own)

  (@others + [own]).sorted_by(one => one.batch_id)
}

fn Choice.job_confirmed_at(self, at: Time) -> Job {
  var confirmed = copy @job
  confirmed.confirm(@job.next, at)
  confirmed
}

spec fn names_clashes(warnings: [Warning], stretch: [Visit], others: [Job], owed: [Visit]) -> Bool {
  every other in others {
    every taken in owed {
      if taken.batch_id == other.batch_id
          and stretch.any(visit => visit.start < taken.end and taken.start < visit.end) {
        says_clash(warnings, other.label)
      }
    }
  }
}

fn Choice.clashes(self, stretch: [Visit]) -> List<Warning> {
  claim names_clashes(result, stretch, @others, owed_visits(@others, @today.now))
  claim every warning in result { warning is :clash(_, _) }

  owed = owed_visits(@others, @today.now)
  @others.filter_map(other => {
    busy = owed.filter(visit => visit.batch_id == other.batch_id).map(visit => visit.period())
    (needed, taken) = try first_clash(stretch, busy, stretch[0].end - @today.now, 0)
    Warning.clash(other.label, max(needed.start, taken.start))
  })
}

spec fn names_breaks(warnings: [Warning], stretch: [Visit], breaks: [Break]) -> Bool {
  every one in breaks {
    if stretch.any(visit => visit.start < one.end and one.start < visit.end) {
      says_in_break(warnings, one)
    }
  }
}

fn Choice.interruptions(self, stretch: [Visit]) -> List<Warning> {
  claim names_breaks(result, stretch, @today.away.breaks)
  claim every warning in result { warning is :in_break(one, _) and @today.away.breaks.has(one) }

  // These are the stretch's later changes, as they'd be once they had waited for other vials.
  owed = @visits_if_confirmed(@latest()) + @visits_if_confirmed(@today.now)
  after_waits = owed.filter(visit => visit.batch_id == @job.batch_id)
  @today.away.breaks.filter_map(one => {
    needed = stretch.first_where(visit => visit.overlaps(one.period()))
      else after_waits.first_where(visit => visit.overlaps(one.period()))
      else (try first_clash(stretch, [one.period()], stretch[0].end - @today.now, 0)).0
    Warning.in_break(one, max(needed.start, one.start))
  })
}

// What she'd owe to every stretch that has begun, this one among them.
fn Choice.visits_if_confirmed(self, at: Time) -> List<Visit> {
  claim if @job.moves[@job.next].is_safe {
    every visit in result { visit.batch_id != @job.batch_id }
  } else {
    any visit in result {
      visit.batch_id == @job.batch_id and visit.end >= at + time_to_stop(@job.moves, @job.next)
    }
  }

  confirmed = @job_confirmed_at(at)
  visits = owed_visits(@bench_with(confirmed), at)
  proof ends_no_sooner(confirmed, plan.visits_to(@job.batch_id, visits))
  visits
}

// Waiting for other vials can only make a stretch longer.
proof fn ends_no_sooner(job: Job, visits: [Visit]) {
  require follows(job, visits) and can_stop(job, job.next + visits.size)
  claim if not can_stop(job, job.next) {
    visits.last() is some(last)
      and last.end >= job.due + job.moves[job.next].hands + time_to_stop(job.moves, job.next)
  }

  prove every left in 0..visits.size {
    visits[visits.size - 1].end
      >= visits[visits.size - 1 - left].end
        + time_to_stop(job.moves, job.next + visits.size - 1 - left)
  }
}

fn last_end(visits: [Visit], job: Job) -> Time? {
  claim every visit in visits {
    if visit.batch_id == job.batch_id { result is some(end) and visit.end <= end }
  }

  claim if result is some(end) {
    any visit in visits { visit.batch_id == job.batch_id and visit.end == end }
  }

  visits.filter(visit => visit.batch_id == job.batch_id).map(visit => visit.end).max()
}
