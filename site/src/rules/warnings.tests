import ./plan { plan_day }
import ./protocol { minute }
import ./samples { Drawn, away_for, job_at }

// Each break's start and end are in minutes.
fn warnings_for(
  job: Job,
  others: [Job],
  began: Time,
  now: Time,
  leaves_at: Time?,
  breaks: [(Int, Int)] = [],
) -> List<Warning> {
  before_stretch(job, others, began, Today { now, leaves_at, away: away_for(breaks), resting: [] })
}

// The warnings for taking B0 into osmium at time 0. Its changes are at minutes 0, 21 and 32.
fn warnings_beside(others: [Job], leaves_at: Int = 600) -> List<Warning> {
  warnings_for(job_at(0, 1, 0), others, 0, 0, leaves_at * minute)
}

test "a stretch is late if its last change would end after leaving" {
  expect warnings_beside([], leaves_at: 33) == []
  expect warnings_beside([], leaves_at: 32) == [:late("B0", 33 * minute, 32 * minute)]
  expect warnings_for(job_at(0, 1, 0), [], 0, 0, none) == [:no_leaving_time]
}

test "a clash is found anywhere in the stretch" {
  expect warnings_beside([job_at(1, 3, -5)]) == [:clash("B1", 0)]
  expect warnings_beside([job_at(1, 3, 32)]) == [:clash("B1", 32 * minute)]
  expect warnings_beside([job_at(1, 2, 10)]) == [:clash("B1", 21 * minute)]
  expect warnings_beside([job_at(1, 3, each(1, 19, 22, 33))]) == []
}

test "a clash that only a quick confirmation would cause is found too" {
  expect warnings_beside([job_at(1, 3, 20)]) == [:clash("B1", 20 * minute)]
}

test "a batch that's safe where it is can wait, and so doesn't clash" {
  expect warnings_beside([job_at(1, 1, 21)]) == []
}

test "a stretch that would make another batch late says so" {
  expect warnings_beside([job_at(1, 3, 0)], leaves_at: 1).has(:late("B1", 2 * minute, minute))
  expect warnings_beside([job_at(1, 3, 90)], leaves_at: 60) == []
}

test "a bath that's cut short is judged from now, and a slow change from when it ends" {
  expect warnings_for(job_at(0, 1, 25), [], 0, 0, 33 * minute) == []
  expect warnings_for(job_at(0, 1, 0), [], 0, 60, 33 * minute) == []
  expect warnings_for(job_at(0, 1, 0), [], 0, 61, 1980) == [:late("B0", 1981, 1980)]
}

test "a clash that only a quick confirmation would cause goes once it's too late for that" {
  // B1's change ends at 20:30, and B0's osmium ends 20 minutes after she confirms.
  other = Job { ..job_at(1, 3, 0), due: 1170 }
  expect warnings_for(job_at(0, 1, 0), [other], 0, 29, 9000) == [:clash("B1", 1229)]
  expect warnings_for(job_at(0, 1, 0), [other], 0, 30, 9000) == []
}

test "if the clock is set back during a change, the stretch is judged from now" {
  expect warnings_for(job_at(0, 1, 0), [job_at(1, 3, 0)], 3600, 0, 1980) == [:clash("B1", 0)]
}

test "there's no warning for a change that's due in the middle of a stretch" {
  expect warnings_for(job_at(0, 2, 0), [job_at(1, 2, 0)], 0, 0, 0) == []
}

// If B0 leaves its osmium at time 0, its changes are at minutes 0 and 11.
test "a bath that's cut short in mid-stretch brings its clashes, and no other warning" {
  (job, leaves_at) = (job_at(0, 2, 5), each(none, some(0)))
  expect warnings_for(job, [job_at(1, 3, 11)], 0, 0, leaves_at) == [:clash("B1", 11 * minute)]
  expect warnings_for(job, [job_at(1, 3, 0)], 0, 0, leaves_at) == [:clash("B1", 0)]
  expect warnings_for(job, [job_at(1, 3, each(1, 12, 16))], 0, 0, leaves_at) == []
}

test "a change that was begun early keeps its clash once the bath's time is up" {
  job = Job { ..job_at(0, 2, 0), due: 1 }
  expect warnings_for(job, [job_at(1, 3, 11)], 0, 60, none) == [:clash("B1", 11 * minute)]
  expect warnings_for(job, [job_at(1, 3, 11)], 1, 60, none) == []
}

// Each break that's warned of, by its place in the list, and the minute at which she'd be needed.
fn breaks_met(job: Job, breaks: [(Int, Int)], others: [Job] = []) -> List<(Int, Int)> {
  warnings_for(job, others, 0, 0, 600 * minute, breaks: breaks)
    .filter_map(one => if one is :in_break(during, at) { (during.id, at / minute) } else { none })
}

test "each break that a change would fall in is warned of, and none that a bath runs through" {
  job = job_at(0, 1, 0)
  expect breaks_met(job, [(1, 20), (22, 31), (33, 40)]) == []
  expect breaks_met(job, [(-5, 1), (10, 40), (32, 33)]) == [(0, 0), (1, 21), (2, 32)]
}

test "a break is warned of if a quick confirmation, or a wait, would put a change in it" {
  expect breaks_met(job_at(0, 1, 0), [(10, 21)]) == [(0, 20)]
  overdue = [job_at(1, 3, 19), job_at(2, 3, 19), job_at(3, 3, 19)]
  expect breaks_met(job_at(0, 1, 0), [(22, 30)], others: overdue) == [(0, 22)]
}

test "in mid-stretch, a break is warned of only if the bath is cut short" {
  expect breaks_met(job_at(0, 2, 1), [(5, 15)]) == [(0, 11)]
  expect breaks_met(job_at(0, 2, 0), [(0, 15)]) == []
}

test "two breaks that are alike need a tick each, which holds as the times creep" {
  raised = warnings_for(job_at(0, 1, 0), [], 0, 0, 600 * minute, breaks: [(10, 40), (10, 40)])
  later = warnings_for(job_at(0, 1, 0), [], 9, 9, 600 * minute, breaks: [(10, 40), (10, 40)])
  expect later != raised and are_accepted(later, raised)
  expect not are_accepted(raised, [raised[each(0, 1)]])
}

test "a tick counts for its own warning as the times creep, and for no other" {
  ticks: List<Warning> = [
    :no_leaving_time, :late("A1", 90, 60), :late("B2", 90, 60), :clash("A1", 30), :clash("B2", 30),
    :wont_last("A1", 90, 60), :wont_last("B2", 90, 60),
  ]
  crept: List<Warning> = [
    :no_leaving_time, :late("A1", 95, 60), :late("B2", 95, 60), :clash("A1", 35), :clash("B2", 35),
    :wont_last("A1", 95, 60), :wont_last("B2", 95, 60),
  ]
  (ticked, raised) = (each(0..7), each(0..7))
  expect are_accepted([crept[raised]], [ticks[ticked]]) == (ticked == raised)
}

test "two batches whose labels look alike need a tick each" {
  expect not are_accepted([:clash("K 11", 30), :clash("K  11", 90)], [:clash("K 11", 30)])
}

fn jobs_of(drawn: [Drawn]) -> List<Job> {
  List.filled_by(min(drawn.size, 4), id => drawn[id].job(id))
}

test "with no warning, the stretch ends in time and nothing waits for it" (
  first: Drawn,
  drawn: List<Drawn>,
  minutes_left: u8,
  taken: u8,
) {
  (job, others, leaves_at) = (first.job(9), jobs_of(drawn), Int(minutes_left) * minute)
  if job.is_mid_stretch() or warnings_for(job, others, 0, 0, leaves_at) != [] { return }
  today = Today { now: 0, leaves_at, away: away_for([]), resting: [] }
  choice = Choice { job, others, began: 0, today }
  visits = choice.visits_if_confirmed(Int(taken) % (job.hands() + 1))
  expect visits.filter(visit => visit.batch_id != 9) == owed_visits(others, 0)
  for visit in visits.filter(visit => visit.batch_id == 9) {
    expect visit.start == visit.due and visit.end <= leaves_at
  }
}

test "what the plan says to do now brings no warning" (drawn: List<Drawn>, minutes_left: u8) {
  (jobs, leaves_at) = (jobs_of(drawn), Int(minutes_left) * minute)
  first = plan_day(jobs, [], 0, leaves_at, away_for([])).first_where(visit => visit.start == 0)
    else return
  others = jobs.filter(job => job.batch_id != first.batch_id)
  expect warnings_for(jobs[first.batch_id], others, 0, 0, leaves_at) == []
}

test "a ticked warning follows its batch through a swap of labels, and stays if that has closed" {
  was = Map.of([(1, "A1"), (2, "B2"), (3, "C3")], ((id, label)) => (id, Text(label)))
  now = Map.of([(1, "B2"), (2, "A1")], ((id, label)) => (id, Text(label)))
  ticks: List<Warning> = [:late("A1", 2, 1), :wont_last("B2", 3, 4), :clash("C3", 5)]
  expect ticks.map(tick => tick.relabelled(was, now))
    == [:late("B2", 2, 1), :wont_last("A1", 3, 4), :clash("C3", 5)]
}
