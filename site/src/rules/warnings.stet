// What the technician has to be told before she begins a stretch.
import json { Json }
import ./job { Job, Visit }
import ./plan { first_clash, owed_visits }
import ./protocol { Time }

pub type Warning =
  | no_leaving_time
  | late(label: Text, safe_at: Time, leaves_at: Time)
  | clash(label: Text, at: Time)

pub Warning is Json

// A warning's times creep as the clock runs, which doesn't make it a new one.
pub fn Warning.is_same_concern(self, other: Warning) -> Bool {
  match self {
    :no_leaving_time => other is :no_leaving_time
    :late(label, _, _) => other is :late(other_label, _, _) and label == other_label
    :clash(label, _) => other is :clash(other_label, _) and label == other_label
  }
}

pub fn are_accepted(warnings: [Warning], accepted: [Warning]) -> Bool {
  claim result == every warning in warnings { is_ticked(warning, accepted) }

  warnings.all(warning => accepted.any(seen => seen.is_same_concern(warning)))
}

// A tick counts only for the same kind of warning, about the same batch.
pub spec fn is_ticked(warning: Warning, ticks: [Warning]) -> Bool {
  match warning {
    :no_leaving_time => ticks.has(:no_leaving_time)
    :late(label, _, _) => says_late(ticks, label)
    :clash(label, _) => says_clash(ticks, label)
  }
}

pub spec fn says_late(warnings: [Warning], label: Str) -> Bool {
  any warning in warnings { warning is :late(named, _, _) and named == label }
}

pub spec fn says_clash(warnings: [Warning], label: Str) -> Bool {
  any warning in warnings { warning is :clash(named, _) and named == label }
}

// The warnings for the job's next change, which was taken in hand at `began`. She may confirm it at
// any time from now until its hands-on time is up, so the warnings cover both ends of that.
// In the middle of a stretch there are none, since there's no longer a choice.
pub fn before_stretch(
  job: Job,
  others: [Job],
  began: Time,
  now: Time,
  leaves_at: Time?,
) -> List<Warning> {
  if job.is_done() or job.is_mid_stretch() { return [] }
  start = min(max(began, now - job.hands()), now)
  stretch = Job { ..job, due: start }.stretch(start)
  late_finishes(job, others, now, stretch[0].end, leaves_at) + clashes(stretch, others, now)
}

fn late_finishes(
  job: Job,
  others: [Job],
  now: Time,
  latest: Time,
  leaves_at: Time?,
) -> List<Warning> {
  deadline = leaves_at else return [:no_leaving_time]
  without = owed_visits(others, now)
  with_stretch = visits_if_confirmed(job, others, now) + visits_if_confirmed(job, others, latest)
  var warnings = List<Warning>()
  for one in [job].list() + others.list() {
    safe_at = last_end(with_stretch, one)
      else if one.batch_id == job.batch_id { latest } else { continue }

    // A batch that would be just as late anyway is no reason to hold this one back.
    if safe_at > max(deadline, last_end(without, one) else deadline) {
      warnings.push(:late(one.label, safe_at, deadline))
    }
  }

  warnings
}

fn clashes(stretch: [Visit], others: [Job], now: Time) -> List<Warning> {
  claim every other in others {
    every taken in owed_visits(others, now) {
      if taken.batch_id == other.batch_id
          and stretch.any(visit => visit.start < taken.end and taken.start < visit.end) {
        says_clash(result, other.label)
      }
    }
  }

  owed = owed_visits(others, now)
  others.filter_map(other => {
    busy = owed.filter(visit => visit.batch_id == other.batch_id)
    (needed, taken) = try first_clash(stretch, busy, stretch[0].end - now, 0)
    Warning.clash(other.label, max(needed.start, taken.start))
  })
}

fn visits_if_confirmed(take job: Job, others: [Job], at: Time) -> List<Visit> {
  job.confirm(job.next, at)
  owed_visits((others.list() + [job]).sorted_by(one => one.batch_id), at)
}

fn last_end(visits: [Visit], job: Job) -> Time? {
  visits.filter(visit => visit.batch_id == job.batch_id).map(visit => visit.end).max()
}
