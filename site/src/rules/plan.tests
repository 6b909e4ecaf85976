import ./protocol { Move }
import ./samples { Breaks, Drawn, away_for, job_at }

// Each visit's batch, step and start. Times are in minutes.
fn outline(
  jobs: [Job],
  leaves_at: Int,
  resting: [Int] = [],
  breaks: [(Int, Int)] = [],
) -> List<(Int, Int, Int)> {
  plan_day(jobs, resting, 0, leaves_at * minute, away_for(breaks))
    .map(visit => (visit.batch_id, Int(visit.step), visit.start / minute))
}

expect outline([], 500) == []

test "a stretch is planned only if all of it fits before leaving" {
  expect outline([job_at(0, 1, 5)], 38) == [(0, 1, 5), (0, 2, 26), (0, 3, 37)]
  expect outline([job_at(0, 1, 5)], 37) == []
}

test "a stretch that has begun is finished, even after hours or when resting" {
  expect outline([job_at(0, 2, 5)], -60, resting: [0]) == [(0, 2, 5), (0, 3, 16)]
  expect outline([job_at(0, 2, 5)], 500, resting: [0]) == [(0, 2, 5), (0, 3, 16)]
}

test "of two batches that could each get there alone, only one may" {
  both = [job_at(0, 1, 0), job_at(1, 1, 0)]
  expect outline(both, 34) == [(0, 1, 0), (0, 2, 21), (0, 3, 32)]
  expect outline(both, 35) == [(0, 1, 0), (1, 1, 2), (0, 2, 21), (1, 2, 23), (0, 3, 32), (1, 3, 34)]
}

test "the batch that has been overdue longest goes first" {
  expect outline([job_at(0, 2, -1), job_at(1, 2, -9)], 0)
    == [(1, 2, 0), (0, 2, 1), (1, 3, 11), (0, 3, 12)]
}

test "a stretch that's to begin later is given a minute to spare" {
  // B1 is owed a change at minute 6, which is just when B0's could end.
  expect outline([job_at(0, 1, 5), job_at(1, 3, 6)], 60)[..2] == [(1, 3, 6), (0, 1, 7)]
  expect outline([job_at(0, 1, 5), job_at(1, 3, 7)], 60)[..2] == [(0, 1, 5), (1, 3, 7)]
}

test "a break has the same time to spare around it as another vial" {
  // Left alone, the changes are at minutes 5, 26 and 37.
  job = job_at(0, 1, 5)
  expect outline([job], 38, breaks: [(7, 25), (28, 36)]) == [(0, 1, 5), (0, 2, 26), (0, 3, 37)]
  expect outline([job], 60, breaks: [(6, 8)])[0] == (0, 1, 8)
  expect outline([job], 60, breaks: [(20, 26)])[0] == (0, 1, 6)
  expect outline([job], 60, breaks: [(0, 9), (8, 12)])[0] == (0, 1, 12)
}

test "only a bath that can't be paused counts as waiting, and only from now" {
  visits = plan_day(
    [job_at(0, 3, -9), job_at(1, 3, -5), job_at(2, 4, -5)],
    [],
    0,
    3 * minute,
    away_for([]),
  )
  expect visits.map(visit => (visit.batch_id, visit.wait(0))) == [(0, 0), (1, minute), (2, 0)]
}

test "every plan can be carried out, leaves each batch safe, and has no room for more" (
  drawn: List<Drawn>,
  minutes_left: u8,
  breaks: Breaks,
) {
  var jobs = List<Job>(), resting = List<Int>()
  for id, one in drawn[..min(drawn.size, 5)] {
    jobs.push(one.job(id))
    if one.is_resting { resting.push(id) }
  }

  leaves_at = Int(minutes_left) * minute
  away = away_for(breaks.map(((start, length)) => (Int(start), Int(start) + length)))
  visits = plan_day(jobs, resting, 0, leaves_at, away)
  busy =
    visits.map(visit => (visit.start, visit.end)) + away.breaks.map(one => (one.start, one.end))
  for job in jobs {
    var next = job.next, due = job.due, was_chosen = false
    for visit in visits.filter(visit => visit.batch_id == job.batch_id) {
      starts_stretch = next == 0 or job.moves[next - 1].is_safe
      was_chosen = was_chosen or starts_stretch
      expect visit.step == next and visit.start >= due
      expect visit.end - visit.start == job.moves[next].hands
      if was_chosen {
        expect visit.end <= leaves_at and not resting.has(job.batch_id)
        expect away.breaks.all(one => visit.end <= one.start or one.end <= visit.start)
        expect starts_stretch or visit.start == due
      }

      due = visit.end + job.moves[next].bath
      next += 1
    }

    expect next == 0 or job.moves[next - 1].is_safe
    if next == job.moves.size or resting.has(job.batch_id) { continue }
    for start in max(due, 0)..leaves_at by 20 {
      expect not has_room(job.moves[next..], start, busy, leaves_at)
    }
  }
}

// A slow check of whether a stretch could begin at this time, with the planner's time to spare.
fn has_room(moves: [Move], start: Time, busy: [(Time, Time)], leaves_at: Time) -> Bool {
  var at = start
  for index, move in moves {
    earliest = if index == 0 { at } else { at - moves[0].hands }
    latest = at + move.hands + 60
    if busy.any(((from, until)) => from < latest and earliest < until) { return false }
    if move.is_safe { return at + move.hands <= leaves_at }
    at += move.hands + move.bath
  }

  false
}

// Each change takes a minute. After the first bath there's an overnight one of 30 minutes, which
// has this longest stay, and then one of 100 that can't be paused. Times are in minutes.
fn limited_job(batch_id: Int, next: Size, due: Int, longest: Int = 600) -> Job {
  moves: List<Move> = [
    Move { hands: minute, bath: 10 * minute, is_safe: false },
    Move { hands: minute, bath: 30 * minute, is_safe: true, longest_stay: longest * minute },
    Move { hands: minute, bath: 100 * minute, is_safe: false },
    Move { hands: minute, bath: 0, is_safe: true },
  ]
  Job { batch_id, label: "B{batch_id}", moves, next, due: due * minute }
}

// Each visit's batch and start.
fn starts(
  jobs: [Job],
  leaves_at: Int,
  back_at: Int,
  breaks: [(Int, Int)] = [],
) -> List<(Int, Int)> {
  away = Away { ..away_for(breaks), back_at: back_at * minute }
  plan_day(jobs, [], 0, leaves_at * minute, away)
    .map(visit => (visit.batch_id, visit.start / minute))
}

test "a bath that won't last is passed through, or else entered later, or else not at all" {
  jobs = [limited_job(0, 0, 0)]
  expect starts(jobs, 143, 550) == [(0, 0), (0, 11)]
  expect starts(jobs, 144, 560) == [(0, 0), (0, 11), (0, 42), (0, 143)]
  expect starts(jobs, 143, 560) == [(0, 10), (0, 21)]
  expect starts(jobs, 143, 682) == []
}

test "a batch that's passing through isn't kept waiting past its longest stay" {
  expect starts([limited_job(0, 0, 0, longest: 60)], 400, 900, breaks: [(40, 100)])
    == [(0, 100), (0, 111), (0, 142), (0, 243)]
  expect starts([limited_job(0, 0, 0, longest: 60)], 400, 900, breaks: [(40, 80)])
    == [(0, 11), (0, 22), (0, 80), (0, 181)]
}

test "the stay that runs out first goes first, unless it can't be helped" {
  (later, sooner) = (limited_job(0, 2, -5), limited_job(1, 2, -9))
  expect starts([later, sooner], 102, 900) == [(1, 0), (1, 101)]
  expect starts([later, limited_job(1, 2, 5, longest: 60)], 102, 900) == [(0, 0), (0, 101)]
}

test "a batch in mid-stretch towards a bath that won't last goes on before another begins" {
  jobs = [job_at(0, 1, 31), limited_job(1, 1, 0)]
  expect starts(jobs, 133, 900)[..3] == [(1, 0), (1, 31), (0, 33)]
  expect starts(jobs, 133, 200)[..2] == [(1, 0), (0, 31)]
}

test "a stretch out of a bath that won't last keeps its time to spare from a later booking" {
  jobs = [job_at(0, 4, 108), limited_job(1, 2, 9)]
  expect starts(jobs, 120, 900) == [(1, 9), (1, 110), (0, 112)]
  expect starts(jobs, 120, 0) == [(1, 9), (0, 108), (1, 110)]
}
