// What the day's plan means for each open batch.
import ./batch { Batch, can_be_left, is_caught }
import ./bench { Bench }
import ./job { Job, Period, Visit }
import ./plan
import ./protocol { Time }

// The last safe stopping place that a batch can reach today.
pub type Stop =
  | reached(Visit)
  // It's in the middle of a stretch that won't end until after leaving time.
  | overtime(Visit)
  | stays
  | not_started

pub data Outlook {
  key id: Int,
  batch: Batch,
  visits: List<Visit>,
  stop: Stop,
  // How the stretch after today's stop would end, if she stayed on for it.
  beyond: Visit?,
  is_resting: Bool,
}

// The two are worked out together, so that the stops can't come from some other plan.
pub data Day { visits: List<Visit>, outlooks: List<Outlook> }

pub fn of_day(bench: Bench, now: Time) -> Day {
  claim result.visits == bench.plan(now)
  claim every id, batch in bench.batches {
    if batch.is_open() {
      any outlook in result.outlooks { outlook.id == id }
    }
  }

  claim every outlook in result.outlooks {
    bench.batches.get(outlook.id) == outlook.batch
      and outlook.visits == plan.visits_to(outlook.id, result.visits)
      and outlook.is_resting == bench.resting(now).has(outlook.id)
      and has_true_stop(outlook, bench.leaves_at)
  }

  planned = bench.plan(now)
  busy = plan.busy_times(planned, bench.away(now))
  outlooks = bench.jobs(now).map(job => {
    visits = planned.filter(visit => visit.batch_id == job.batch_id)
    Outlook {
      id: job.batch_id,
      batch: bench.batches[job.batch_id],
      stop: stop_for(job, visits, bench.leaves_at else now),
      beyond: stop_beyond(job, visits, busy, now),
      is_resting: bench.resting(now).has(job.batch_id),
      visits,
    }
  })

  Day { visits: planned, outlooks }
}

// The stop is where the plan leaves the batch, and the batch's own protocol lets it stay there
// overnight. It's called reached exactly if she gets it there by her leaving time.
spec fn has_true_stop(outlook: Outlook, leaves_at: Time?) -> Bool {
  made = outlook.batch.changes.size
  tonight = made + outlook.visits.size
  can_be_left(outlook.batch, tonight) and match outlook.stop {
    :not_started => tonight == 0
    :stays => 0 < made == tonight
    :reached(visit) => is_last(visit, outlook) and leaves_at is some(at) and visit.end <= at
    :overtime(visit) => is_last(visit, outlook)
      and is_caught(outlook.batch, visit.step)
      and not (leaves_at is some(at) and visit.end <= at)
  }
}

spec fn is_last(visit: Visit, outlook: Outlook) -> Bool {
  outlook.visits.last() == visit
    and visit.step + 1 == outlook.batch.changes.size + outlook.visits.size
}

fn stop_for(job: Job, visits: [Visit], leaves_at: Time) -> Stop {
  claim if result is :reached(visit) { visit.end <= leaves_at }

  last = visits.last() else return if job.next == 0 { :not_started } else { :stays }
  if last.end <= leaves_at { :reached(last) } else { :overtime(last) }
}

fn stop_beyond(take job: Job, visits: [Visit], busy: [Period], now: Time) -> Visit? {
  if visits.last() is some(last) { job.confirm(last.step, last.end) }
  if job.is_done() { none } else { plan.first_opening(job, busy, now).last() }
}

// How many changes the batch will have had by the end of the day.
pub fn Outlook.changes_by_tonight(self) -> Int { @batch.changes.size + @visits.size }
