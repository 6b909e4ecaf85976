// Plans the rest of the day for one pair of hands.
import ./away { Away, Break }
import ./job {
  Job, Period, Visit, are_distinct, are_in_order, can_stop, follows, is_stretch_of, leads_to,
}
import ./protocol { Seconds, Time, minute }

// A stretch is planned only where it would still fit if it were begun this much late.
const time_to_react = minute

// Stretches that have begun are finished first, however late that runs. Then whichever further
// stretch can begin soonest is added, whole and clear of every other visit and of her breaks, until
// no more fit before `leaves_at`. Batches that are `resting` begin no stretch. The visits are in
// order of time.
pub fn plan_day(
  jobs: [Job],
  resting: [Int],
  now: Time,
  leaves_at: Time,
  away: Away,
) -> List<Visit> {
  proved require are_distinct(jobs)

  // She's never at two vials at once, and is kept late only by a stretch that has already begun.
  claim are_in_order(result, now)
  claim every visit in result { visit.end <= leaves_at or owed_visits(jobs, now).has(visit) }
  claim every job in jobs { is_left_safe(job, result) }

  // A stretch is begun only if it ends in time, keeps out of her breaks, and its batch isn't
  // resting.
  claim every visit in result {
    (visit.end <= leaves_at
        and misses_breaks(visit, away.breaks)
        and not resting.has(visit.batch_id))
      or any job in jobs { is_owed(job, visit) }
  }

  var remaining = jobs.list()
  var visits = finish_stretches(edit remaining, now)
  while soonest_stretch(remaining, resting, busy_times(visits, away), now, leaves_at)
      is some((index, stretch)) {
    invariant all_lead_to(jobs, visits, remaining)
    invariant every job in remaining { can_stop(job, job.next) }

    spec booked = visits
    spec before = remaining
    book_stretch(edit visits, stretch, now)
    if stretch.last() is some(last) { remaining[index].confirm(last.step, last.end) }

    // The chosen job has moved on by this stretch, and every other by no visits at all.
    prove every i in 0..jobs.size {
      leads_to(jobs[i], visits_to(jobs[i].batch_id, visits), remaining[i])
    } by {
      picks_all_or_none(stretch, jobs[index].batch_id, jobs[i].batch_id)
      leads_on(
        jobs[i],
        visits_to(jobs[i].batch_id, booked),
        before[i],
        visits_to(jobs[i].batch_id, stretch),
        remaining[i],
      )
    }
  }

  visits
}

pub fn busy_times(visits: [Visit], away: Away) -> List<Period> {
  claim every visit in visits { result.has(visit.period()) }
  claim every one in away.breaks { result.has(one.period()) }

  visits.map(visit => visit.period()) + away.breaks.map(one => one.period())
}

pub spec fn misses_breaks(visit: Visit, breaks: [Break]) -> Bool {
  every one in breaks { visit.end <= one.start or one.end <= visit.start }
}

pub spec fn visits_to(id: Int, visits: [Visit]) -> [Visit] {
  visits.filter(visit => visit.batch_id == id)
}

// The visits take this job through its baths in turn, cut none short, and end where it can be left.
pub spec fn is_left_safe(job: Job, visits: [Visit]) -> Bool {
  follows(job, visits_to(job.batch_id, visits))
    and can_stop(job, job.next + visits_to(job.batch_id, visits).size)
}

spec fn all_lead_to(jobs: [Job], visits: [Visit], after: [Job]) -> Bool {
  after.size == jobs.size
    and every i, job in jobs { leads_to(job, visits_to(job.batch_id, visits), after[i]) }
}

proof fn picks_all_or_none(stretch: [Visit], own_id: Int, id: Int) {
  require every visit in stretch { visit.batch_id == own_id }
  claim if id == own_id {
    visits_to(id, stretch) == stretch
  } else {
    visits_to(id, stretch).size == 0
  }
}

proof fn leads_on(job: Job, first: [Visit], between: Job, second: [Visit], after: Job) {
  require leads_to(job, first, between) and leads_to(between, second, after)
  claim leads_to(job, first + second, after)
}

// The visits that are owed to the stretches that have begun.
pub fn owed_visits(jobs: [Job], now: Time) -> List<Visit> {
  claim are_in_order(result, now)
  claim every visit in result {
    any job in jobs { is_owed(job, visit) }
  }

  claim if are_distinct(jobs) {
    every job in jobs { is_left_safe(job, result) }
  }

  var remaining = jobs.list()
  finish_stretches(edit remaining, now)
}

// The job can't be left where it is, or anywhere else before this visit.
pub spec fn is_owed(job: Job, visit: Visit) -> Bool {
  visit.batch_id == job.batch_id
    and job.next <= visit.step < job.moves.size
    and every made in job.next..=visit.step { not can_stop(job, made) }
}

// Takes each job that's in the middle of a stretch to the end of it. When two are due together, the
// one that fell due first goes first, and the other waits in its bath.
fn finish_stretches(edit jobs: List<Job>, now: Time) -> List<Visit> {
  claim are_in_order(result, now)
  claim every visit in result {
    any job in old jobs { is_owed(job, visit) }
  }

  claim if are_distinct(old jobs) { all_lead_to(old jobs, result, jobs) }
  claim every job in jobs { can_stop(job, job.next) }

  var visits = List<Visit>(), free_from = now
  while most_urgent(jobs) is some(index) {
    invariant jobs.size == (old jobs).size and every i, job in old jobs {
      jobs[i].batch_id == job.batch_id
        and jobs[i].moves == job.moves
        and job.next <= jobs[i].next
        and every made in job.next..jobs[i].next { not can_stop(job, made) }
    }

    invariant every visit in visits {
      any job in old jobs { is_owed(job, visit) }
    }

    invariant if are_distinct(old jobs) { all_lead_to(old jobs, visits, jobs) }

    visit = jobs[index].advance(free_from)
    free_from = visit.end
    visits.push(visit)
  }

  visits
}

fn most_urgent(jobs: [Job]) -> Size? {
  claim if result is some(index) {
    index < jobs.size and jobs[index].is_mid_stretch()
  } else {
    every job in jobs { can_stop(job, job.next) }
  }

  due = try jobs.filter_map(job => if job.is_mid_stretch() { job.due } else { none }).min()
  jobs.find_where(job => job.is_mid_stretch() and job.due == due)
}

// Of the stretches that can end in time, gives the one that can begin first, and its job's index.
fn soonest_stretch(
  jobs: [Job],
  resting: [Int],
  busy: [Period],
  now: Time,
  leaves_at: Time,
) -> (Size, List<Visit>)? {
  claim if result is some((index, stretch)) {
    index < jobs.size
      and not resting.has(jobs[index].batch_id)
      and is_stretch_of(jobs[index], stretch)
      and are_in_order(stretch, now)
      and is_clear(stretch, busy, 0, 0)
      and every visit in stretch { visit.end <= leaves_at }
  }

  var soonest: (Size, List<Visit>)? = none
  var soonest_start = leaves_at
  for index, job in jobs {
    if job.is_done() or resting.has(job.batch_id) { continue }
    stretch = first_opening(job, busy, now)
    if stretch[0].start < soonest_start and stretch.all(visit => visit.end <= leaves_at) {
      soonest_start = stretch[0].start
      soonest = (index, stretch)
    }
  }

  soonest
}

// The job's next stretch, at the first time that it's clear of the times in `busy`.
pub fn first_opening(job: Job, busy: [Period], now: Time) -> List<Visit> {
  claim are_in_order(result, now) and is_clear(result, busy, 0, 0)
  claim is_stretch_of(job, result)

  var start = max(job.due, now)
  loop {
    stretch = job.stretch(start)
    spare = if start == now { 0 } else { time_to_react }
    (needed, taken) = first_clash(stretch, busy, job.hands(), spare) else return stretch
    start += taken.end - needed.start
  }
}

// Finds the first time that a stretch needs the hands while they're busy, and the period that has
// them. A first change that's confirmed quickly brings all the others forward, so those are taken
// to start up to `lead` early. All are taken to end up to `spare` late.
pub fn first_clash(
  stretch: [Visit],
  busy: [Period],
  lead: Seconds,
  spare: Seconds,
) -> (Visit, Period)? {
  require lead >= 0 and spare >= 0
  claim (result is none) == is_clear(stretch, busy, lead, spare)

  for index, visit in stretch {
    needed = visit.widened(if index == 0 { 0 } else { lead }, spare)
    if busy.first_where(other => needed.overlaps(other)) is some(taken) { return (needed, taken) }
  }

  none
}

pub spec fn is_clear(stretch: [Visit], busy: [Period], lead: Seconds, spare: Seconds) -> Bool {
  every index, visit in stretch {
    every other in busy {
      visit.end + spare <= other.start
        or other.end <= visit.start - (if index == 0 { 0 } else { lead })
    }
  }
}

fn book_stretch(edit visits: List<Visit>, stretch: [Visit], now: Time) {
  proved require are_in_order(visits, now) and are_in_order(stretch, now)
  proved require every visit in stretch {
    every other in visits { not other.overlaps(visit.period()) }
  }

  proved require every visit in stretch { is_latest_of_batch(visit, visits) }
  claim are_in_order(visits, now)
  claim every booked in visits { stretch.has(booked) or (old visits).has(booked) }
  claim every id: Int {
    visits_to(id, visits) == visits_to(id, old visits) + visits_to(id, stretch)
  }

  for visit in stretch { book(edit visits, visit, now) }
}

spec fn is_latest_of_batch(visit: Visit, visits: [Visit]) -> Bool {
  every other in visits { other.batch_id != visit.batch_id or other.end <= visit.start }
}

fn book(edit visits: List<Visit>, visit: Visit, now: Time) {
  proved require are_in_order(visits, now) and now <= visit.start
  proved require every other in visits { not other.overlaps(visit.period()) }
  proved require is_latest_of_batch(visit, visits)
  claim are_in_order(visits, now)
  claim every booked in visits { booked == visit or (old visits).has(booked) }
  claim every id: Int {
    visits_to(id, visits) == visits_to(id, old visits) + visits_to(id, [visit])
  }

  visits.insert(visits.find_where(other => other.start >= visit.end) else visits.size, visit)
}
