// A batch as the planner sees it. A *stretch* is the changes from one overnight bath to the next,
// which can't be paused once it has begun. Such a bath is a safe stop only if it *lasts*.
import ./protocol { Move, Seconds, Time, hour }

// A bath lasts if its longest stay runs out at least this long after she's back.
pub const time_to_settle_in = hour

// `moves[next]` is the next change, and may be made from `due` on. The last move is a safe one, so
// every stretch has a safe end.
pub data Job { batch_id: Int, label: Text, moves: List<Move>, next: Size, due: Time }
  where next <= moves.size and moves.size > 0 and moves[moves.size - 1].is_safe

// A time for which the technician's hands are at one vial. The next bath starts when it ends.
pub data Visit {
  batch_id: Int,
  step: Size,
  due: Time,
  start: Time,
  end: Time,
  // The batch is in the middle of a stretch, so this visit can't be put off.
  is_urgent: Bool,
  // The visit ends its stretch, in an overnight bath or at the end of the run.
  is_safe: Bool,
} where due <= start < end

// A time for which her hands are taken, by a visit or by a break.
pub data Period { start: Time, end: Time }

pub fn Visit.period(self) -> Period { Period { start: @start, end: @end } }

pub fn Visit.overlaps(self, other: Period) -> Bool { @start < other.end and other.start < @end }

// How much longer a bath that can't be paused will run because the hands are at another vial.
pub fn Visit.wait(self, now: Time) -> Seconds {
  if @is_urgent { @start - max(@due, now) } else { 0 }
}

// The same visit, with some time to spare on each side.
pub fn Visit.widened(self, before: Seconds, after: Seconds) -> Visit {
  require before >= 0 and after >= 0

  Visit { ..self, due: @due - before, start: @start - before, end: @end + after }
}

pub fn Job.is_done(self) -> Bool { @next >= @moves.size }

pub fn Job.is_mid_stretch(self) -> Bool {
  0 < @next < @moves.size and not @moves[@next - 1].is_safe
}

// How long the next change takes.
pub fn Job.hands(self) -> Seconds { @moves[@next].hands }

// Makes the next change as soon as both it's due and the hands are free.
pub fn Job.advance(edit self, free_from: Time) -> Visit {
  move = @moves[@next]
  start = max(@due, free_from)
  visit = Visit {
    batch_id: @batch_id,
    step: @next,
    due: @due,
    start,
    end: start + move.hands,
    is_urgent: @is_mid_stretch(),
    is_safe: move.is_safe,
  }

  @confirm(visit.step, visit.end)
  visit
}

// Supposes that the change into this step was confirmed at that time.
pub fn Job.confirm(edit self, step: Size, at: Time) {
  @due = at + @moves[step].bath
  @next = step + 1
}

// The job once it has had these visits of its own.
pub fn Job.after(self, visits: [Visit]) -> Job {
  claim if follows(self, visits) { leads_to(self, visits, result) }
  claim result.label == @label

  var job = copy self
  if visits.last() is some(last) { job.confirm(last.step, last.end) }
  job
}

// The same after one stretch, if each of its changes is confirmed as soon as it's begun. That's the
// soonest that its last bath's stay could start.
pub fn Job.after_rushing(self, stretch: [Visit]) -> Job {
  claim result.moves == @moves and result.next == @after(stretch).next
  claim result.due <= @after(stretch).due

  var job = @after(stretch)
  for visit in stretch { job.due -= visit.end - visit.start }
  job
}

// When the longest stay of the bath that it's in runs out, if that has one.
pub fn Job.runs_out(self) -> Time? {
  move = try @moves.get(@next - 1)
  @due - move.bath + (try move.longest_stay)
}

// The same, but only if that bath won't last.
pub fn Job.runs_out_too_soon(self, back_at: Time) -> Time? {
  claim (result is none) == lasts_after(self, [], back_at)

  at = try @runs_out()
  if at < back_at + time_to_settle_in { at } else { none }
}

pub fn Job.lasts(self, back_at: Time) -> Bool { @runs_out_too_soon(back_at) is none }

// The visits up to the next overnight bath, if none is kept waiting.
pub fn Job.stretch(self, free_from: Time) -> List<Visit> {
  claim are_in_order(result, free_from)
  claim is_stretch_of(self, result)
  claim if result.first() is some(first) { first.start == max(@due, free_from) }

  var job = copy self, visits = List<Visit>()
  while not job.is_done() {
    invariant leads_to(self, visits, job)
    invariant every i, visit in visits {
      not visit.is_safe and visit.start == if i == 0 { max(@due, free_from) } else { visit.due }
    }

    invariant are_in_order(visits, free_from) and every visit in visits { visit.end <= job.due }

    visit = job.advance(free_from)
    visits.push(visit)
    if visit.is_safe { break }
  }

  visits
}

// The same, if its first change is begun at this time, whether or not that's due.
pub fn Job.stretch_begun_at(self, at: Time) -> List<Visit> {
  claim are_in_order(result, at)
  claim is_stretch_of(Job { ..self, due: at }, result)
  claim if result.first() is some(first) { first.start == at }

  Job { ..self, due: at }.stretch(at)
}

// None starts before `earliest`, and each ends before any later one starts.
pub spec fn are_in_order(visits: [Visit], earliest: Time) -> Bool {
  every later, visit in visits {
    earliest <= visit.start and every earlier in 0..later { visits[earlier].end <= visit.start }
  }
}

pub spec fn are_distinct(jobs: [Job]) -> Bool {
  every later, job in jobs {
    every earlier in 0..later { jobs[earlier].batch_id != job.batch_id }
  }
}

// These are the job's next changes, with none left out. Each takes its hands-on time, and isn't due
// until the bath before it has had its own.
pub spec fn follows(job: Job, visits: [Visit]) -> Bool {
  job.next + visits.size <= job.moves.size and every i, visit in visits {
    visit.batch_id == job.batch_id
      and visit.step == job.next + i
      and visit.end == visit.start + job.moves[visit.step].hands
      and visit.is_safe == job.moves[visit.step].is_safe
      and visit.is_urgent == not can_stop(job, visit.step)
      and visit.due == due_after(job, visits, i)
  }
}

// When the job is due, once so many of these visits have been made.
pub spec fn due_after(job: Job, visits: [Visit], made: Int) -> Time {
  if made == 0 { job.due } else { visits[made - 1].end + job.moves[job.next + made - 1].bath }
}

// After so many changes in all, the batch can be left overnight.
pub spec fn can_stop(job: Job, made: Int) -> Bool { made == 0 or job.moves[made - 1].is_safe }

// The bath that these visits leave the job in has no longest stay, or has an hour of it left when
// she's back.
pub spec fn lasts_after(job: Job, visits: [Visit], back_at: Time) -> Bool {
  move = job.moves.get(job.next + visits.size - 1) else return true
  limit = move.longest_stay else return true
  due_after(job, visits, visits.size) - move.bath + limit >= back_at + 3600
}

// `after` is the job once it has had these visits.
pub spec fn leads_to(job: Job, visits: [Visit], after: Job) -> Bool {
  follows(job, visits)
    and after.batch_id == job.batch_id
    and after.moves == job.moves
    and after.next == job.next + visits.size
    and after.due == due_after(job, visits, visits.size)
}

// The visits go on to the job's next safe stopping place and no further, and none waits.
pub spec fn is_stretch_of(job: Job, visits: [Visit]) -> Bool {
  follows(job, visits)
    and visits.is_empty() == (job.next == job.moves.size)
    and every i, visit in visits {
      visit.is_safe == (i == visits.size - 1) and (i == 0 or visit.start == visit.due)
    }
}

// The least time from confirming the change into this step until the batch can be left.
pub spec fn time_to_stop(moves: [Move], step: Int) -> Seconds {
  claim result >= 0
  decreases moves.size - step

  if step < 0 or step + 1 >= moves.size or moves[step].is_safe { return 0 }
  moves[step].bath + moves[step + 1].hands + time_to_stop(moves, step + 1)
}
