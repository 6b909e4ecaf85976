// Plans the rest of the day for one pair of hands.
import ./away { Away, Break }
import ./job {
  Job, Period, Visit, are_distinct, are_in_order, can_stop, follows, is_stretch_of, lasts_after,
  leads_to, time_to_settle_in,
}
import ./protocol { Seconds, Time, minute }

// A stretch is planned only where it would still fit if it were begun this much late.
const time_to_react = minute

// Stretches that have begun are finished first, however late that runs. Then further *routes* are
// added, whole and clear of every other visit and of her breaks, until no more fit before
// `leaves_at`. A route is the stretches that take a batch on to its next safe stop. Batches that
// are `resting` begin no stretch. The visits are in order of time.
pub fn plan_day(
  jobs: [Job],
  resting: [Int],
  now: Time,
  leaves_at: Time,
  away: Away,
) -> List<Visit> {
  proved require are_distinct(jobs)

  // She's never at two vials at once, and is kept late only by a stretch that has already begun.
  claim are_in_order(result, now)
  claim every visit in result { visit.end <= leaves_at or owed_visits(jobs, now).has(visit) }
  claim every job in jobs { is_left_safe(job, result) }

  // A stretch is begun only if it ends in time, keeps out of her breaks, and its batch isn't
  // resting.
  claim every visit in result {
    (visit.end <= leaves_at
        and misses_breaks(visit, away.breaks)
        and not resting.has(visit.batch_id))
      or any job in jobs { is_owed(job, visit) }
  }

  // A batch that's given a new stretch ends the day in a bath that lasts.
  claim every job in jobs {
    lasts_unless_caught(job, visits_to(job.batch_id, result), away.back_at)
  }

  var remaining = jobs.list()
  var visits = finish_stretches(edit remaining, now)
  while next_route(
    remaining,
    resting,
    busy_times(jobs, visits, now, away),
    now,
    leaves_at,
    away.back_at,
  ) is some((index, route)) {
    invariant all_lead_to(jobs, visits, remaining)
    invariant every job in remaining { can_stop(job, job.next) }

    spec booked = visits
    spec before = remaining
    book_route(edit visits, route, now)
    remaining[index] = remaining[index].after(route)

    // The chosen job has moved on by this route, and every other by no visits at all.
    prove every i in 0..jobs.size {
      leads_to(jobs[i], visits_to(jobs[i].batch_id, visits), remaining[i])
    } by {
      picks_all_or_none(route, jobs[index].batch_id, jobs[i].batch_id)
      leads_on(
        jobs[i],
        visits_to(jobs[i].batch_id, booked),
        before[i],
        visits_to(jobs[i].batch_id, route),
        remaining[i],
      )
    }
  }

  visits
}

// A batch that's left in a bath that won't last.
pub data Stranded { batch_id: Int, runs_out: Time }

// Those that the plan can't take on to a safe stop.
pub fn stranded(
  jobs: [Job],
  resting: [Int],
  now: Time,
  leaves_at: Time,
  away: Away,
) -> List<Stranded> {
  proved require are_distinct(jobs)

  // The plan strands no batch itself, so on most days there's no need to make it.
  if stranded_by(owed_visits(jobs, now), jobs, away.back_at).is_empty() { return [] }
  stranded_by(plan_day(jobs, resting, now, leaves_at, away), jobs, away.back_at)
}

fn stranded_by(visits: [Visit], jobs: [Job], back_at: Time) -> List<Stranded> {
  jobs.filter_map(job => {
    tonight = job.after(visits.filter(visit => visit.batch_id == job.batch_id))
    Stranded { batch_id: job.batch_id, runs_out: try tonight.runs_out_too_soon(back_at) }
  })
}

// The times that a further stretch has to keep clear of.
pub fn busy_times(jobs: [Job], visits: [Visit], now: Time, away: Away) -> List<Period> {
  claim every visit in visits { result.has(visit.period()) }
  claim every one in away.breaks { result.has(one.period()) }

  visits.map(visit => visit.period())
    + away.breaks.map(one => one.period())
    + jobs.flat_map(job => margins(job, visits, now, away.back_at))
}

// A stretch out of a bath that won't last keeps its time to spare free of later bookings. Otherwise
// beginning one of those would push it later, and might leave its batch with no safe stop.
fn margins(job: Job, visits: [Visit], now: Time, back_at: Time) -> List<Period> {
  var kept = List<Period>(), moved = copy job, opening: Visit? = none
  for visit in visits {
    if visit.batch_id != job.batch_id { continue }
    if not visit.is_urgent {
      opening = if moved.lasts(back_at) { none } else { visit }
    }

    if opening is some(first) {
      lead = if visit.is_urgent { first.end - first.start } else { 0 }
      kept.push(visit.widened(lead, time_to_spare(first.start, now)).period())
    }

    moved.confirm(visit.step, visit.end)
  }

  kept
}

fn time_to_spare(start: Time, now: Time) -> Seconds {
  if start == now { 0 } else { time_to_react }
}

pub spec fn misses_breaks(visit: Visit, breaks: [Break]) -> Bool {
  every one in breaks { visit.end <= one.start or one.end <= visit.start }
}

pub spec fn visits_to(id: Int, visits: [Visit]) -> [Visit] {
  visits.filter(visit => visit.batch_id == id)
}

// The visits take this job through its baths in turn, cut none short, and end where it can be left.
pub spec fn is_left_safe(job: Job, visits: [Visit]) -> Bool {
  follows(job, visits_to(job.batch_id, visits))
    and can_stop(job, job.next + visits_to(job.batch_id, visits).size)
}

spec fn lasts_unless_caught(job: Job, visits: [Visit], back_at: Time) -> Bool {
  lasts_after(job, visits, back_at) or every visit in visits { is_owed(job, visit) }
}

spec fn all_lead_to(jobs: [Job], visits: [Visit], after: [Job]) -> Bool {
  after.size == jobs.size
    and every i, job in jobs { leads_to(job, visits_to(job.batch_id, visits), after[i]) }
}

proof fn picks_all_or_none(route: [Visit], own_id: Int, id: Int) {
  require every visit in route { visit.batch_id == own_id }
  claim if id == own_id { visits_to(id, route) == route } else { visits_to(id, route).size == 0 }
}

proof fn leads_on(job: Job, first: [Visit], between: Job, second: [Visit], after: Job) {
  require leads_to(job, first, between) and leads_to(between, second, after)
  claim leads_to(job, first + second, after)
}

// The visits that are owed to the stretches that have begun.
pub fn owed_visits(jobs: [Job], now: Time) -> List<Visit> {
  claim are_in_order(result, now)
  claim every visit in result {
    any job in jobs { is_owed(job, visit) }
  }

  claim if are_distinct(jobs) {
    every job in jobs { is_left_safe(job, result) }
  }

  var remaining = jobs.list()
  finish_stretches(edit remaining, now)
}

// The job can't be left where it is, or anywhere else before this visit.
pub spec fn is_owed(job: Job, visit: Visit) -> Bool {
  visit.batch_id == job.batch_id
    and job.next <= visit.step < job.moves.size
    and every made in job.next..=visit.step { not can_stop(job, made) }
}

// Takes each job that's in the middle of a stretch to the end of it. When two are due together, the
// one that fell due first goes first, and the other waits in its bath.
fn finish_stretches(edit jobs: List<Job>, now: Time) -> List<Visit> {
  claim are_in_order(result, now)
  claim every visit in result {
    any job in old jobs { is_owed(job, visit) }
  }

  claim if are_distinct(old jobs) { all_lead_to(old jobs, result, jobs) }
  claim every job in jobs { can_stop(job, job.next) }

  var visits = List<Visit>(), free_from = now
  while most_urgent(jobs) is some(index) {
    invariant jobs.size == (old jobs).size and every i, job in old jobs {
      jobs[i].batch_id == job.batch_id
        and jobs[i].moves == job.moves
        and job.next <= jobs[i].next
        and every made in job.next..jobs[i].next { not can_stop(job, made) }
    }

    invariant every visit in visits {
      any job in old jobs { is_owed(job, visit) }
    }

    invariant if are_distinct(old jobs) { all_lead_to(old jobs, visits, jobs) }

    visit = jobs[index].advance(free_from)
    free_from = visit.end
    visits.push(visit)
  }

  visits
}

fn most_urgent(jobs: [Job]) -> Size? {
  claim if result is some(index) {
    index < jobs.size and jobs[index].is_mid_stretch()
  } else {
    every job in jobs { can_stop(job, job.next) }
  }

  due = try jobs.filter_map(job => if job.is_mid_stretch() { job.due } else { none }).min()
  jobs.find_where(job => job.is_mid_stretch() and job.due == due)
}

// Of the routes that can end in time, gives the one to add next, and its job's index. Batches in
// baths that won't last go first, as their stays run out. Then it's whichever can begin soonest.
fn next_route(
  jobs: [Job],
  resting: [Int],
  busy: [Period],
  now: Time,
  leaves_at: Time,
  back_at: Time,
) -> (Size, List<Visit>)? {
  claim if result is some((index, route)) {
    index < jobs.size
      and not resting.has(jobs[index].batch_id)
      and is_route(route, jobs[index], busy, now, leaves_at, back_at)
  }

  var best: (Size, List<Visit>)? = none
  var best_rank = (true, leaves_at)
  for index, job in jobs {
    if job.is_done() or resting.has(job.batch_id) { continue }
    route = route_to_stop(job, busy, now, leaves_at, back_at) else continue
    rank = (job.lasts(back_at), job.runs_out_too_soon(back_at) else route[0].start)
    if rank < best_rank {
      best_rank = rank
      best = (index, route)
    }
  }

  best
}

// The job's next stretch, if its last bath would last however quickly she worked. Otherwise it's
// that stretch and the route on from there, or failing that, the stretch at a later time.
fn route_to_stop(
  job: Job,
  busy: [Period],
  now: Time,
  leaves_at: Time,
  back_at: Time,
) -> List<Visit>? {
  require not job.is_done()
  claim if result is some(route) { is_route(route, job, busy, now, leaves_at, back_at) }

  var earliest = now
  loop {
    stretch = first_opening(job, busy, now, earliest)
    if stretch.any(visit => visit.end > leaves_at) { return none }
    runs_out = job.after_rushing(stretch).runs_out_too_soon(back_at) else return stretch
    var delay = back_at + time_to_settle_in - runs_out
    if route_to_stop(job.after(stretch), busy, now, leaves_at, back_at) is some(onward) {
      // Even on the way through, a batch isn't kept waiting past its longest stay.
      excess = min(onward[0].start - onward[0].due, onward[0].end - runs_out)
      if excess <= 0 { return stretch + onward }
      delay = min(delay, excess)
    }

    earliest = stretch[0].start + delay
  }
}

spec fn is_route(
  route: [Visit],
  job: Job,
  busy: [Period],
  now: Time,
  leaves_at: Time,
  back_at: Time,
) -> Bool {
  route.size > 0
    and follows(job, route)
    and can_stop(job, job.next + route.size)
    and lasts_after(job, route, back_at)
    and are_in_order(route, now)
    and is_clear(route, busy, 0, 0)
    and every visit in route { visit.end <= leaves_at }
}

// The job's next stretch, at the first time from `earliest` on that it's clear of `busy`.
pub fn first_opening(job: Job, busy: [Period], now: Time, earliest: Time) -> List<Visit> {
  claim are_in_order(result, now) and is_clear(result, busy, 0, 0)
  claim is_stretch_of(job, result)

  var start = max(max(job.due, now), earliest)
  loop {
    stretch = job.stretch(start)
    spare = time_to_spare(start, now)
    (needed, taken) = first_clash(stretch, busy, job.hands(), spare) else return stretch
    start += taken.end - needed.start
  }
}

// Finds the first time that a stretch needs the hands while they're busy, and the period that has
// them. A first change that's confirmed quickly brings all the others forward, so those are taken
// to start up to `lead` early. All are taken to end up to `spare` late.
pub fn first_clash(
  stretch: [Visit],
  busy: [Period],
  lead: Seconds,
  spare: Seconds,
) -> (Visit, Period)? {
  require lead >= 0 and spare >= 0
  claim (result is none) == is_clear(stretch, busy, lead, spare)

  for index, visit in stretch {
    needed = visit.widened(if index == 0 { 0 } else { lead }, spare)
    if busy.first_where(other => needed.overlaps(other)) is some(taken) { return (needed, taken) }
  }

  none
}

pub spec fn is_clear(stretch: [Visit], busy: [Period], lead: Seconds, spare: Seconds) -> Bool {
  every index, visit in stretch {
    every other in busy {
      visit.end + spare <= other.start
        or other.end <= visit.start - (if index == 0 { 0 } else { lead })
    }
  }
}

fn book_route(edit visits: List<Visit>, route: [Visit], now: Time) {
  proved require are_in_order(visits, now) and are_in_order(route, now)
  proved require every visit in route {
    every other in visits { not other.overlaps(visit.period()) }
  }

  proved require every visit in route { is_latest_of_batch(visit, visits) }
  claim are_in_order(visits, now)
  claim every booked in visits { route.has(booked) or (old visits).has(booked) }
  claim every id: Int {
    visits_to(id, visits) == visits_to(id, old visits) + visits_to(id, route)
  }

  for visit in route { book(edit visits, visit, now) }
}

spec fn is_latest_of_batch(visit: Visit, visits: [Visit]) -> Bool {
  every other in visits { other.batch_id != visit.batch_id or other.end <= visit.start }
}

fn book(edit visits: List<Visit>, visit: Visit, now: Time) {
  proved require are_in_order(visits, now) and now <= visit.start
  proved require every other in visits { not other.overlaps(visit.period()) }
  proved require is_latest_of_batch(visit, visits)
  claim are_in_order(visits, now)
  claim every booked in visits { booked == visit or (old visits).has(booked) }
  claim every id: Int {
    visits_to(id, visits) == visits_to(id, old visits) + visits_to(id, [visit])
  }

  visits.insert(visits.find_where(other => other.start >= visit.end) else visits.size, visit)
}
