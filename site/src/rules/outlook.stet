// What the day's plan means for each open batch. Longest stays come into it in three ways:
// - A bath *won't last* if its stay would run out less than an hour after she's back. That's no
//   harm to a batch that only passes through it.
// - A batch is *stranded* if the plan leaves it in such a bath.
// - An *overstay* is a change that's planned for today, but after its bath's stay has run out. The
//   record will call that "Held too long".
import ./batch { Batch, can_be_left, is_caught }
import ./bench { Bench, stands_for }
import ./job { Job, Period, Visit, can_stop, follows, lasts_after, leads_to }
import ./plan
import ./protocol { Time }

// The last safe stopping place that a batch can reach today.
pub type Stop =
  | reached(Visit)
  // It's in the middle of a stretch that won't end until after leaving time.
  | overtime(Visit)
  // It's left in a bath that won't last, whether or not she gets it there by leaving time.
  | stranded(runs_out: Time)
  | stays
  | not_started

// The plan keeps a batch in the bath of this step until after its longest stay has run out.
pub data Overstay { key step: Int, runs_out: Time, until: Time }

pub data Outlook {
  key id: Int,
  batch: Batch,
  visits: List<Visit>,
  stop: Stop,
  // How the stretch after today's stop would end, if she stayed on for it.
  beyond: Visit?,
  // The steps whose baths won't last, from the one that it's in to the one beyond.
  wont_last: List<Int>,
  overstays: List<Overstay>,
  is_resting: Bool,
}

// The two are worked out together, so that the stops can't come from some other plan.
pub data Day { visits: List<Visit>, outlooks: List<Outlook> }

pub fn of_day(bench: Bench, now: Time, back_at: Time) -> Day {
  claim result.visits == bench.plan(now, back_at)
  claim every id, batch in bench.batches {
    if batch.is_open() {
      any outlook in result.outlooks { outlook.id == id }
    }
  }

  claim every outlook in result.outlooks {
    bench.batches.get(outlook.id) == outlook.batch
      and outlook.visits == plan.visits_to(outlook.id, result.visits)
      and outlook.is_resting == bench.resting(now).has(outlook.id)
      and has_true_stop(outlook, bench.leaves_at, back_at)
  }

  // The plan never keeps a batch in a bath past its longest stay without saying so.
  claim every outlook in result.outlooks {
    are_overstays(outlook.overstays, outlook.batch, outlook.visits, outlook.visits.size)
  }

  planned = bench.plan(now, back_at)
  jobs = bench.jobs(now)
  busy = plan.busy_times(jobs, planned, now, bench.away(now, back_at))
  outlooks = jobs.map(job => {
    batch = bench.batches[job.batch_id]
    visits = planned.filter(visit => visit.batch_id == job.batch_id)
    beyond = stretch_beyond(job.after(visits), busy, now)
    outlook = Outlook {
      id: job.batch_id,
      batch,
      stop: stop_for(job, visits, bench.leaves_at else now, back_at),
      beyond: beyond.last(),
      wont_last: steps_that_wont_last(job, visits, beyond, back_at),
      overstays: overstays_of(job, visits),
      is_resting: bench.resting(now).has(job.batch_id),
      visits,
    }

    proof stop_is_true(outlook, job, now, bench.leaves_at, back_at)
    outlook
  })

  Day { visits: planned, outlooks }
}

proof fn stop_is_true(outlook: Outlook, job: Job, now: Time, leaves_at: Time?, back_at: Time) {
  require stands_for(job, outlook.batch, now) and outlook.batch.is_open()
  require follows(job, outlook.visits) and can_stop(job, job.next + outlook.visits.size)
  require outlook.stop == stop_for(job, outlook.visits, leaves_at else now, back_at)
  require lasts_after(job, outlook.visits, back_at)
    or every visit in outlook.visits { is_caught(outlook.batch, visit.step) }
  require every visit in outlook.visits {
    now <= visit.start
      and ((leaves_at is some(at) and visit.end <= at) or is_caught(outlook.batch, visit.step))
  }

  claim has_true_stop(outlook, leaves_at, back_at)
}

// The stop is where the plan leaves the batch, and the batch's own protocol lets it stay there
// overnight. It's called reached exactly if she gets it there by her leaving time. If that bath
// won't last, the batch is stranded, and has no other kind of stop.
spec fn has_true_stop(outlook: Outlook, leaves_at: Time?, back_at: Time) -> Bool {
  made = outlook.batch.changes.size
  tonight = made + outlook.visits.size
  tonights_end = stay_ends(outlook.batch, outlook.visits, outlook.visits.size)
  wont_last = tonights_end is some(end) and end < back_at + 3600
  can_be_left(outlook.batch, tonight)
    and wont_last == (outlook.stop is :stranded(_))
    and match outlook.stop {
      :stranded(runs_out) => tonights_end is some(end)
        and end == runs_out
        and every visit in outlook.visits { is_caught(outlook.batch, visit.step) }
      :not_started => tonight == 0
      :stays => 0 < made == tonight
      :reached(visit) => is_last(visit, outlook) and leaves_at is some(at) and visit.end <= at
      :overtime(visit) => is_last(visit, outlook)
        and is_caught(outlook.batch, visit.step)
        and not (leaves_at is some(at) and visit.end <= at)
    }
}

// Each of the first so many visits that ends after the longest stay of the bath that it ends is
// told of, with the right bath and times, and nothing else is.
spec fn are_overstays(told: [Overstay], batch: Batch, visits: [Visit], count: Int) -> Bool {
  (every made in 0..count {
    if stay_ends(batch, visits, made) is some(end) and end < visits[made].end {
      any one in told { one.step + 1 == batch.changes.size + made }
    }
  })
    and every one in told {
      made = one.step + 1 - batch.changes.size
      visits.get(made) is some(visit)
        and stay_ends(batch, visits, made) is some(end)
        and one.runs_out == end
        and one.until == visit.end
        and end < visit.end
    }
}

// When the longest stay runs out, counted from the change into it, of the bath that the batch is in
// once so many of its visits have been made.
spec fn stay_ends(batch: Batch, visits: [Visit], made: Int) -> Time? {
  bath = try batch.protocol.steps.get(batch.changes.size + made - 1)
  entered = visits.get(made - 1)?.end else (try batch.changes.last()).at
  entered + Int(try bath.longest_hours) * 3600
}

spec fn is_last(visit: Visit, outlook: Outlook) -> Bool {
  outlook.visits.last() == visit
    and visit.step + 1 == outlook.batch.changes.size + outlook.visits.size
}

fn stop_for(job: Job, visits: [Visit], leaves_at: Time, back_at: Time) -> Stop {
  claim if result is :reached(visit) { visit.end <= leaves_at }

  if job.after(visits).runs_out_too_soon(back_at) is some(at) { return :stranded(at) }
  last = visits.last() else return if job.next == 0 { :not_started } else { :stays }
  if last.end <= leaves_at { :reached(last) } else { :overtime(last) }
}

fn stretch_beyond(tonight: Job, busy: [Period], now: Time) -> List<Visit> {
  if tonight.is_done() { [] } else { plan.first_opening(tonight, busy, now, now) }
}

fn steps_that_wont_last(job: Job, visits: [Visit], beyond: [Visit], back_at: Time) -> List<Int> {
  var steps = List<Int>()
  for made in 0..=visits.size {
    later = job.after(visits[..made])
    if not later.lasts(back_at) { steps.push(later.next - 1) }
  }

  if beyond.last() is some(last) and not job.after(visits).after_rushing(beyond).lasts(back_at) {
    steps.push(last.step)
  }

  steps
}

fn overstays_of(job: Job, visits: [Visit]) -> List<Overstay> {
  proved require follows(job, visits)
  claim every batch: Batch {
    if is_job_of(batch, job) { are_overstays(result, batch, visits, visits.size) }
  }

  var found = List<Overstay>(), waiting = copy job
  for made, visit in visits {
    invariant leads_to(job, visits[..made], waiting)
    invariant every batch: Batch {
      if is_job_of(batch, job) { are_overstays(found, batch, visits, made) }
    }

    if waiting.runs_out() is some(runs_out) and runs_out < visit.end {
      found.push(Overstay { step: waiting.next - 1, runs_out, until: visit.end })
    }

    waiting.confirm(visit.step, visit.end)
  }

  found
}

spec fn is_job_of(batch: Batch, job: Job) -> Bool {
  batch.is_open() and stands_for(job, batch, job.due)
}

// How many changes the batch will have had by the end of the day.
pub fn Outlook.changes_by_tonight(self) -> Int { @batch.changes.size + @visits.size }
