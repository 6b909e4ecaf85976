// Plans the rest of the day for one pair of hands.
import ./job { Job, Visit, are_in_order }
import ./protocol { Seconds, Time, minute }

// A stretch is planned only where it would still fit if it were begun this much late.
const time_to_react = minute

// Stretches that have begun are finished first, however late that runs. Then whichever further
// stretch can begin soonest is added, whole and clear of every other visit, until no more fit
// before `leaves_at`. Batches that are `resting` begin no stretch. The visits are in order of time.
pub fn plan_day(jobs: [Job], resting: [Int], now: Time, leaves_at: Time) -> List<Visit> {
  // She's never at two vials at once, and is kept late only by a stretch that has already begun.
  claim are_in_order(result, now)
  claim every visit in result { visit.end <= leaves_at or owed_visits(jobs, now).has(visit) }

  var remaining = jobs.list()
  var visits = finish_stretches(edit remaining, now)
  remaining.retain(job => not resting.has(job.batch_id))
  while soonest_stretch(remaining, visits, now, leaves_at) is some((index, stretch)) {
    for visit in stretch {
      remaining[index].confirm(visit.step, visit.end)
      book(edit visits, visit, now)
    }
  }

  visits
}

// The visits that are owed to the stretches that have begun.
pub fn owed_visits(jobs: [Job], now: Time) -> List<Visit> {
  var remaining = jobs.list()
  finish_stretches(edit remaining, now)
}

// Takes each job that's in the middle of a stretch to the end of it. When two are due together, the
// one that fell due first goes first, and the other waits in its bath.
fn finish_stretches(edit jobs: List<Job>, now: Time) -> List<Visit> {
  claim are_in_order(result, now)

  var visits = List<Visit>(), free_from = now
  while most_urgent(jobs) is some(index) {
    visit = jobs[index].advance(free_from)
    free_from = visit.end
    visits.push(visit)
  }

  visits
}

fn most_urgent(jobs: [Job]) -> Size? {
  due = try jobs.filter_map(job => if job.is_mid_stretch() { job.due } else { none }).min()
  jobs.find_where(job => job.is_mid_stretch() and job.due == due)
}

// Of the stretches that can end in time, gives the one that can begin first, and its job's index.
fn soonest_stretch(jobs: [Job], busy: [Visit], now: Time, leaves_at: Time) -> (Size, List<Visit>)? {
  claim if result is some((_, stretch)) {
    are_in_order(stretch, now)
      and is_clear(stretch, busy, 0, 0)
      and every visit in stretch { visit.end <= leaves_at }
  }

  var soonest: (Size, List<Visit>)? = none
  var soonest_start = leaves_at
  for index, job in jobs {
    if job.is_done() { continue }
    stretch = first_opening(job, busy, now)
    if stretch[0].start < soonest_start and stretch.all(visit => visit.end <= leaves_at) {
      soonest_start = stretch[0].start
      soonest = (index, stretch)
    }
  }

  soonest
}

// The job's next stretch, at the first time that it's clear of the visits in `busy`.
pub fn first_opening(job: Job, busy: [Visit], now: Time) -> List<Visit> {
  claim are_in_order(result, now) and is_clear(result, busy, 0, 0)

  var start = max(job.due, now)
  loop {
    stretch = job.stretch(start)
    spare = if start == now { 0 } else { time_to_react }
    (needed, taken) = first_clash(stretch, busy, job.hands(), spare) else return stretch
    start += taken.end - needed.start
  }
}

// Finds the first time that a stretch needs the hands while they're busy, and the visit that has
// them. A first change that's confirmed quickly brings all the others forward, so those are taken
// to start up to `lead` early. All are taken to end up to `spare` late.
pub fn first_clash(
  stretch: [Visit],
  busy: [Visit],
  lead: Seconds,
  spare: Seconds,
) -> (Visit, Visit)? {
  require lead >= 0 and spare >= 0
  claim (result is none) == is_clear(stretch, busy, lead, spare)

  for index, visit in stretch {
    needed = visit.widened(if index == 0 { 0 } else { lead }, spare)
    if busy.first_where(other => other.overlaps(needed)) is some(taken) { return (needed, taken) }
  }

  none
}

pub spec fn is_clear(stretch: [Visit], busy: [Visit], lead: Seconds, spare: Seconds) -> Bool {
  every index, visit in stretch {
    every other in busy {
      visit.end + spare <= other.start
        or other.end <= visit.start - (if index == 0 { 0 } else { lead })
    }
  }
}

fn book(edit visits: List<Visit>, visit: Visit, now: Time) {
  proved require are_in_order(visits, now) and now <= visit.start
  proved require every other in visits { not other.overlaps(visit) }
  claim are_in_order(visits, now)
  claim every booked in visits { booked == visit or (old visits).has(booked) }

  visits.insert(visits.find_where(other => other.start >= visit.end) else visits.size, visit)
}
