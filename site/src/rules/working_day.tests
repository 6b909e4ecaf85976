// Generated days at the bench. These hold the warnings, the stops and the plan against each other,
// and against what then happens to the batches.
import ./batch { Batch, Change, Remark }
import ./bench { Bench }
import ./job { Visit }
import ./outlook { Day }
import ./protocol { Protocol, Step, Time, hour, minute }
import ./record
import ./samples {
  Bath, Hands, add_standard, any_return, change_at, friday_at, into_ethanol, into_resin, into_rinse,
  thursday_at,
}
import ./warnings { Warning }

import messages

type Baths = List<(Hands, Bath, Bool)> where 1 <= it.size <= 5
type Vial = Int where 1 <= it <= 3

type Event =
  | pause(tens_of_seconds: u8)
  | change(vial: Vial, seconds_taken: u8)
  | leave_in(minutes: u8)
  | rest(vial: Vial, minutes: u8)
  | add_break(in_minutes: Bath, length: Bath)

type Events = List<Event> where it.size <= 20
data Shift { bench: Bench, now: Time, back_at: Time = any_return }

// The longest stay of each protocol's each bath, if it's safe overnight, with 0 for no limit.
type Hours = Int where 0 <= it <= 3
type Limits = [[Hours; 5]; 3]

// She does as she likes, cutting baths short and ticking every warning.
fn shift_after(protocols: [Baths], events: [Event], limits: Limits = [[0; 5]; 3]) -> Shift {
  var shift = Shift { bench: Bench(), now: 0 }
  for index, baths in protocols {
    var steps = baths.map(((hands_minutes, minutes, is_safe_overnight)) => Step {
      fluid: "Buffer",
      stage: :rinse,
      minutes,
      hands_minutes,
      is_safe_overnight,
    })

    for place, hours in limits[index][..steps.size] {
      if hours > 0 and steps[place].is_safe_overnight { steps[place].longest_hours = u32(hours) }
    }

    _ = shift.bench.add("V{index + 1}", "Liver", Protocol { name: "Drawn", steps })
  }

  for event in events {
    match event {
      :pause(tens) => shift.now += Int(tens) * 10
      :change(vial, taken) => _ = shift.change(vial, taken)
      :leave_in(minutes) => shift.leave_in(minutes)
      :rest(vial, minutes) => shift.bench.rest(vial, shift.now + Int(minutes) * minute)
      :add_break(in_minutes, length) => {
        start = shift.now + in_minutes * minute
        shift.bench.add_break(start, start + length * minute, "", shift.now)
      }
    }
  }

  shift
}

fn Shift.leave_in(edit self, minutes: Int) {
  @bench.set_leaving_time(@now + minutes * minute, @now, 24 * hour)
}

// Returns the warnings that she ticked.
fn Shift.change(edit self, vial: Int, seconds_taken: Int) -> List<Warning> {
  (began, step) = (@now, @bench.batches[vial].changes.size)
  @now += seconds_taken
  if not @bench.batches[vial].is_open() { return [] }
  accepted = @bench.warnings(vial, began, @now, @back_at)
  @bench.confirm(
    vial,
    step,
    began,
    Change { ..change_at(@now, label: "V{vial}", reason: "Rush"), accepted },
    @back_at,
  )

  accepted
}

// The changes that she couldn't avoid, even if she began nothing more.
fn Shift.owed(self) -> List<Visit> {
  var resting = copy @bench
  for vial in 1..=3 { resting.rest(vial, @now + 1) }
  resting.plan(@now, any_return)
}

fn Shift.was_told_of_breaks(self, vial: Int, ticked: [Warning]) -> Bool {
  owed = @owed().filter(visit => visit.batch_id == vial)
  @bench.breaks_left(@now)
    .filter(one => owed.any(visit => visit.start < one.end and one.start < visit.end))
    .all(one => ticked.any(tick => tick is :in_break(named, _) and named == one))
}

fn is_safe_to_leave(batch: Batch) -> Bool {
  batch.protocol.steps.get(batch.changes.size - 1)?.is_safe_overnight else true
}

test "doing as the plan says needs no reason or tick, and leaves each batch safe at its stop" (
  protocols: [Baths; 3],
  events: Events,
  minutes_left: u8,
) {
  var shift = shift_after(protocols, events)
  shift.leave_in(minutes_left)
  leaves_at = shift.now + Int(minutes_left) * minute
  day = outlook.of_day(shift.bench, shift.now, any_return)
  for visit in day.visits {
    expect shift.bench.warnings(visit.batch_id, visit.start, visit.start, any_return) == []
    change = change_at(visit.end, label: "V{visit.batch_id}")
    expect shift.bench.confirm(visit.batch_id, visit.step, visit.start, change, any_return) succeeds
  }

  for shown in day.outlooks {
    batch = shift.bench.batches[shown.id]
    expect is_safe_to_leave(batch) and batch.changes.size == shown.changes_by_tonight()
    match shown.stop {
      :stranded(_) => panic("no bath here has a longest stay")
      :not_started => expect batch.changes == []
      :stays => expect batch == shown.batch and batch.changes != []
      :reached(last) | :overtime(last) => {
        expect batch.changes.size == last.step + 1 and batch.changes[last.step].at == last.end
        expect (shown.stop is :overtime(_)) == (last.end > leaves_at)
      }
    }

    // The stop is the last that can be reached, since the next would keep her late.
    expect (shown.beyond is none) == batch.is_complete()
    if shown.beyond is some(next) { expect shown.is_resting or next.end > leaves_at }
  }
}

test "nothing that beginning a stretch does to her day comes without a warning" (
  protocols: [Baths; 3],
  events: Events,
  minutes_left: Bath,
  vial: Vial,
  seconds_taken: u8,
) {
  var shift = shift_after(protocols, events)
  shift.leave_in(minutes_left)
  if not is_safe_to_leave(shift.bench.batches[vial]) { return }
  leaves_at = shift.now + minutes_left * minute
  without = Shift { ..shift, now: shift.now + seconds_taken }.owed()
  ticked = shift.change(vial, seconds_taken)
  owed = shift.owed()

  for id in 1..=3 {
    finish = owed.last_where(visit => visit.batch_id == id)?.end else continue
    anyway = without.last_where(visit => visit.batch_id == id)?.end else leaves_at
    if finish > leaves_at and finish > anyway {
      expect ticked.any(one => one is :late(label, at, _) and label == "V{id}" and at >= finish)
    }
  }

  expect shift.was_told_of_breaks(vial, ticked)
  if not ticked.any(one => one is :clash(_, _)) {
    expect owed.filter(visit => visit.batch_id != vial) == without
    expect owed.all(visit => visit.batch_id != vial or visit.start == visit.due)
  }
}

test "cutting any bath short keeps no vial waiting, and interrupts no break, without a warning" (
  protocols: [Baths; 3],
  events: Events,
  vial: Vial,
  seconds_taken: u8,
) {
  var shift = shift_after(protocols, events)

  // This gets more of the batches into mid-stretch together.
  for other in 1..=3 { _ = shift.change(other, 0) }
  batch = copy shift.bench.batches[vial]
  if not batch.is_open() or batch.time_left(shift.now) == 0 { return }
  var without = Shift { ..shift, now: shift.now + seconds_taken }
  without.bench.withdraw(vial, Remark { at: shift.now, operator: "MK", text: "Out of the way" })

  ticked = shift.change(vial, seconds_taken)
  expect shift.was_told_of_breaks(vial, ticked)
  if ticked.any(one => one is :clash(_, _)) { return }
  expect shift.owed().filter(visit => visit.batch_id != vial) == without.owed()
  expect shift.owed().all(visit => visit.batch_id != vial or visit.start == visit.due)
}

fn Shift.day(self) -> Day { outlook.of_day(@bench, @now, @back_at) }

// When the stay of the bath that it's in runs out, by its record.
fn stay_ends(batch: Batch) -> Time? {
  (try batch.changes.last()).at + Int(try (try batch.bath()).longest_hours) * hour
}

test "with longest stays, the plan leaves each batch in a bath that lasts, or says that it doesn't" (
  protocols: [Baths; 3],
  limits: Limits,
  events: Events,
  minutes_left: u8,
  minutes_away: Bath,
) {
  var shift = shift_after(protocols, events, limits: limits)
  shift.leave_in(minutes_left)
  shift.back_at = shift.now + (Int(minutes_left) + minutes_away) * minute
  (day, owed) = (shift.day(), shift.owed())
  for visit in day.visits {
    batch = copy shift.bench.batches[visit.batch_id]
    has_begun = owed.has(visit)
    if not has_begun {
      expect shift.bench.breaks_left(0).all(one => visit.end <= one.start or one.end <= visit.start)
    }

    // A bath that the plan chose to put it in doesn't keep it waiting past its longest stay.
    was_chosen = day.visits.any(
      one => one.batch_id == visit.batch_id and one.step + 1 == visit.step and not owed.has(one)
    )
    if was_chosen and stay_ends(batch) is some(end) {
      expect visit.end <= end or visit.start == visit.due
    }

    shift.now = visit.start
    expect shift.change(visit.batch_id, visit.end - visit.start)
      .all(one => one is :wont_last(_, _, _))
  }

  for shown in day.outlooks {
    end = stay_ends(shift.bench.batches[shown.id])
    if end is some(at) and at < shift.back_at + hour {
      expect shown.stop == :stranded(at) and shown.visits.all(visit => owed.has(visit))
    } else {
      expect shown.stop is not :stranded(_)
    }
  }
}

test "doing as the plan says puts “Held too long” on a record just where she was told it would" (
  protocols: [Baths; 3],
  limits: Limits,
  events: Events,
  minutes_idle: u8,
  minutes_left: u8,
) with Intl = messages.English {} {
  var shift = shift_after(protocols, events, limits: limits)

  // This gets more of the batches into baths, and some near the ends of their stays.
  for vial in 1..=3 { _ = shift.change(vial, 0) }
  shift.now += Int(minutes_idle) * minute
  shift.leave_in(minutes_left)
  day = shift.day()
  for visit in day.visits {
    shift.now = visit.start
    _ = shift.change(visit.batch_id, visit.end - visit.start)
  }

  for shown in day.outlooks {
    held = record.findings(shift.bench.batches[shown.id])
      .filter(one => one.kind is :held_too_long and (one.line else 0) >= shown.batch.changes.size)
    expect held.map(one => (one.line, one.at))
      == shown.overstays.map(one => (some(one.step + 1), one.until))
  }
}

test "beginning a stretch leaves no batch in a bath that won't last without a warning" (
  protocols: [Baths; 3],
  limits: Limits,
  events: Events,
  minutes_left: Bath,
  vial: Vial,
  seconds_taken: u8,
) {
  var shift = shift_after(protocols, events, limits: limits)
  shift.leave_in(minutes_left * 2)
  shift.back_at = shift.now + 3 * hour
  if not is_safe_to_leave(shift.bench.batches[vial]) { return }
  anyway = shift.day().outlooks.filter(one => one.stop is :stranded(_)).map(one => one.id)
  ticked = shift.change(vial, seconds_taken)
  for shown in shift.day().outlooks {
    is_named = ticked.any(one => one is :wont_last(label, _, _) and label == shown.batch.label)
    if shown.id != vial and anyway.has(shown.id) {
      expect not is_named
    } else if shown.stop is :stranded(_) {
      expect is_named
    }
  }
}

// Friday at 09:00, with batches on Standard epoxy that have had so many changes.
fn friday_with(made: [Int], leaves_at: Time, back_at: Time) -> Shift {
  var bench = Bench()
  for index, count in made {
    add_standard(edit bench, "V{index + 1}", count, thursday_at(14) + index * minute)
  }

  bench.set_leaving_time(leaves_at, friday_at(9), friday_at(24))
  Shift { bench, now: friday_at(9), back_at }
}

// She makes each change as the page calls for it. Returns the warnings that she met.
fn Shift.follow_plan(edit self, seconds_taken: fn(Visit) -> Int) -> List<Warning> {
  var met = List<Warning>()
  while @day().visits.first() is some(visit) {
    if visit.start > @now {
      @now = visit.start
      continue
    }

    met.append(@bench.warnings(visit.batch_id, @now, @now, @back_at))
    met.append(@change(visit.batch_id, seconds_taken(visit)))
  }

  met
}

test "a stretch that's begun later still lasts if she confirms each change quickly" {
  var shift = friday_with([into_ethanol], friday_at(16) + 30 * minute, friday_at(24 + 12))
  seconds = each(0, 20)
  expect shift.follow_plan(_ => seconds) == []
  expect shift.day().outlooks[0].stop is :stays
  entered = shift.bench.batches[1].changes[into_resin - 1].at
  expect entered == friday_at(13) + 6 * seconds
}

test "on a busy Friday, doing as the plan says brings no warning and strands no batch" {
  set_time_limit(120s)
  leaves_at = friday_at(16) + each(0, 47, 60, 75, 120) * minute
  made = [into_rinse, into_ethanol, each(into_ethanol, into_resin), into_resin]
  var shift = friday_with(made, leaves_at, friday_at(3 * 24 + 8))
  shift.bench.add_break(friday_at(12), friday_at(12) + each(1, 30) * minute, "Lunch", shift.now)
  expect shift.follow_plan(visit => visit.end - visit.start) == []
  expect shift.day().outlooks.all(one => one.stop is :stays)
}
