// Generated days at the bench. These hold the warnings, the stops and the plan against each other,
// and against what then happens to the batches.
import ./batch { Batch, Change, Remark }
import ./bench { Bench }
import ./job { Visit }
import ./outlook
import ./protocol { Protocol, Step, Time, hour, minute }
import ./samples { Bath, Hands, any_return, change_at }
import ./warnings { Warning }

type Baths = List<(Hands, Bath, Bool)> where 1 <= it.size <= 5
type Vial = Int where 1 <= it <= 3

type Event =
  | pause(tens_of_seconds: u8)
  | change(vial: Vial, seconds_taken: u8)
  | leave_in(minutes: u8)
  | rest(vial: Vial, minutes: u8)
  | add_break(in_minutes: Bath, length: Bath)

type Events = List<Event> where it.size <= 20
data Shift { bench: Bench, now: Time }

// She does as she likes, cutting baths short and ticking every warning.
fn shift_after(protocols: [Baths], events: [Event]) -> Shift {
  var shift = Shift { bench: Bench(), now: 0 }
  for index, baths in protocols {
    steps = baths.map(((hands_minutes, minutes, is_safe_overnight)) => Step {
      fluid: "Buffer",
      stage: :rinse,
      minutes,
      hands_minutes,
      is_safe_overnight,
    })

    _ = shift.bench.add("V{index + 1}", "Liver", Protocol { name: "Drawn", steps })
  }

  for event in events {
    match event {
      :pause(tens) => shift.now += Int(tens) * 10
      :change(vial, taken) => _ = shift.change(vial, taken)
      :leave_in(minutes) => shift.leave_in(minutes)
      :rest(vial, minutes) => shift.bench.rest(vial, shift.now + Int(minutes) * minute)
      :add_break(in_minutes, length) => {
        start = shift.now + in_minutes * minute
        shift.bench.add_break(start, start + length * minute, "", shift.now)
      }
    }
  }

  shift
}

fn Shift.leave_in(edit self, minutes: Int) {
  @bench.set_leaving_time(@now + minutes * minute, @now, 24 * hour)
}

// Returns the warnings that she ticked.
fn Shift.change(edit self, vial: Int, seconds_taken: Int) -> List<Warning> {
  (began, step) = (@now, @bench.batches[vial].changes.size)
  @now += seconds_taken
  if not @bench.batches[vial].is_open() { return [] }
  accepted = @bench.warnings(vial, began, @now, any_return)
  @bench.confirm(
    vial,
    step,
    began,
    Change { ..change_at(@now, label: "V{vial}", reason: "Rush"), accepted },
    any_return,
  )

  accepted
}

// The changes that she couldn't avoid, even if she began nothing more.
fn Shift.owed(self) -> List<Visit> {
  var resting = copy @bench
  for vial in 1..=3 { resting.rest(vial, @now + 1) }
  resting.plan(@now, any_return)
}

fn Shift.was_told_of_breaks(self, vial: Int, ticked: [Warning]) -> Bool {
  owed = @owed().filter(visit => visit.batch_id == vial)
  @bench.breaks_left(@now)
    .filter(one => owed.any(visit => visit.start < one.end and one.start < visit.end))
    .all(one => ticked.any(tick => tick is :in_break(named, _) and named == one))
}

fn is_safe_to_leave(batch: Batch) -> Bool {
  batch.protocol.steps.get(batch.changes.size - 1)?.is_safe_overnight else true
}

test "doing as the plan says needs no reason or tick, and leaves each batch safe at its stop" (
  protocols: [Baths; 3],
  events: Events,
  minutes_left: u8,
) {
  var shift = shift_after(protocols, events)
  shift.leave_in(minutes_left)
  leaves_at = shift.now + Int(minutes_left) * minute
  day = outlook.of_day(shift.bench, shift.now, any_return)
  for visit in day.visits {
    expect shift.bench.warnings(visit.batch_id, visit.start, visit.start, any_return) == []
    change = change_at(visit.end, label: "V{visit.batch_id}")
    expect shift.bench.confirm(visit.batch_id, visit.step, visit.start, change, any_return) succeeds
  }

  for shown in day.outlooks {
    batch = shift.bench.batches[shown.id]
    expect is_safe_to_leave(batch) and batch.changes.size == shown.changes_by_tonight()
    match shown.stop {
      :stranded(_) => panic("no bath here has a longest stay")
      :not_started => expect batch.changes == []
      :stays => expect batch == shown.batch and batch.changes != []
      :reached(last) | :overtime(last) => {
        expect batch.changes.size == last.step + 1 and batch.changes[last.step].at == last.end
        expect (shown.stop is :overtime(_)) == (last.end > leaves_at)
      }
    }

    // The stop is the last that can be reached, since the next would keep her late.
    expect (shown.beyond is none) == batch.is_complete()
    if shown.beyond is some(next) { expect shown.is_resting or next.end > leaves_at }
  }
}

test "nothing that beginning a stretch does to her day comes without a warning" (
  protocols: [Baths; 3],
  events: Events,
  minutes_left: Bath,
  vial: Vial,
  seconds_taken: u8,
) {
  var shift = shift_after(protocols, events)
  shift.leave_in(minutes_left)
  if not is_safe_to_leave(shift.bench.batches[vial]) { return }
  leaves_at = shift.now + minutes_left * minute
  without = Shift { ..shift, now: shift.now + seconds_taken }.owed()
  ticked = shift.change(vial, seconds_taken)
  owed = shift.owed()

  for id in 1..=3 {
    finish = owed.last_where(visit => visit.batch_id == id)?.end else continue
    anyway = without.last_where(visit => visit.batch_id == id)?.end else leaves_at
    if finish > leaves_at and finish > anyway {
      expect ticked.any(one => one is :late(label, at, _) and label == "V{id}" and at >= finish)
    }
  }

  expect shift.was_told_of_breaks(vial, ticked)
  if not ticked.any(one => one is :clash(_, _)) {
    expect owed.filter(visit => visit.batch_id != vial) == without
    expect owed.all(visit => visit.batch_id != vial or visit.start == visit.due)
  }
}

test "cutting any bath short keeps no vial waiting, and interrupts no break, without a warning" (
  protocols: [Baths; 3],
  events: Events,
  vial: Vial,
  seconds_taken: u8,
) {
  var shift = shift_after(protocols, events)

  // This gets more of the batches into mid-stretch together.
  for other in 1..=3 { _ = shift.change(other, 0) }
  batch = copy shift.bench.batches[vial]
  if not batch.is_open() or batch.time_left(shift.now) == 0 { return }
  var without = Shift { ..shift, now: shift.now + seconds_taken }
  without.bench.withdraw(vial, Remark { at: shift.now, operator: "MK", text: "Out of the way" })

  ticked = shift.change(vial, seconds_taken)
  expect shift.was_told_of_breaks(vial, ticked)
  if ticked.any(one => one is :clash(_, _)) { return }
  expect shift.owed().filter(visit => visit.batch_id != vial) == without.owed()
  expect shift.owed().all(visit => visit.batch_id != vial or visit.start == visit.due)
}
