// What the day's plan means for each open batch.
import ./batch { Batch }
import ./bench { Bench }
import ./job { Job, Visit }
import ./plan
import ./protocol { Time }

// The last safe stopping place that a batch can reach today.
pub type Stop =
  | reached(Visit)
  // It's in the middle of a stretch that won't end until after leaving time.
  | overtime(Visit)
  | stays
  | not_started

pub data Outlook {
  key id: Int,
  batch: Batch,
  visits: List<Visit>,
  stop: Stop,
  // How the stretch after today's stop would end, if she stayed on for it.
  beyond: Visit?,
  is_resting: Bool,
}

pub fn outlooks(bench: Bench, planned: [Visit], now: Time) -> List<Outlook> {
  bench.jobs(now).map(job => {
    visits = planned.filter(visit => visit.batch_id == job.batch_id)
    Outlook {
      id: job.batch_id,
      batch: bench.batches[job.batch_id],
      stop: stop_for(job, visits, bench.leaves_at else now),
      beyond: stop_beyond(job, visits, planned, now),
      is_resting: bench.resting(now).has(job.batch_id),
      visits,
    }
  })
}

fn stop_for(job: Job, visits: [Visit], leaves_at: Time) -> Stop {
  claim if result is :reached(visit) { visit.end <= leaves_at }

  last = visits.last() else return if job.next == 0 { :not_started } else { :stays }
  if last.end <= leaves_at { :reached(last) } else { :overtime(last) }
}

fn stop_beyond(take job: Job, visits: [Visit], planned: [Visit], now: Time) -> Visit? {
  if visits.last() is some(last) { job.confirm(last.step, last.end) }
  if job.is_done() { none } else { plan.first_opening(job, planned, now).last() }
}

// How many changes the batch will have had by the end of the day.
pub fn Outlook.changes_by_tonight(self) -> Int { @batch.changes.size + @visits.size }
