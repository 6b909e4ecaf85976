// Small values for the rules' tests to share.
import ./away { Away, Break }
import ./batch { Change }
import ./bench { Bench }
import ./examples
import ./job { Job }
import ./protocol { Move, Protocol, Step, Time, hour, minute }

// Every change takes a minute. The stretch from osmium to ethanol can't be paused, and takes 33.
pub fn short_protocol() -> Protocol {
  Protocol {
    name: "Short",
    steps: [
      Step { fluid: "Fixative", stage: :fixation, minutes: 30, is_safe_overnight: true },
      Step { fluid: "Osmium", stage: :osmium, minutes: 20 },
      Step { fluid: "Water", stage: :rinse, minutes: 10 },
      Step { fluid: "Ethanol", stage: :dehydration, minutes: 10, is_safe_overnight: true },
    ],
  }
}

pub fn change_at(at: Time, label: Str = "A1", reason: Str = "") -> Change {
  Change { at, operator: "MK", label_read: label, coverage: :covered, early_reason: reason }
}

// A space that has no width.
pub const invisible = "\u{200b}"

// A return to pass where it makes no difference. Every bath lasts until then.
pub const any_return: Time = 0

// An hour of 2027-03-01 in UTC, which is the day that a page test begins on.
pub fn monday_at(hours: Int) -> Time { 1_803_859_200 + hours * hour }

pub fn thursday_at(hours: Int) -> Time { monday_at(3 * 24 + hours) }
pub fn friday_at(hours: Int) -> Time { monday_at(4 * 24 + hours) }

// Adds a batch on Rapid biopsy that was fixed early on Monday, and went into osmium at this time.
pub fn add_in_osmium(edit bench: Bench, label: Str, osmium_at: Time) {
  bench.set_leaving_time(osmium_at + hour, osmium_at, osmium_at)
  add_with_changes(edit bench, label, examples.rapid(), [monday_at(7), monday_at(8), osmium_at])
}

// B1 goes into osmium at 09:00, and she leaves at 17:00.
pub fn in_osmium() -> Bench {
  var bench = Bench()
  add_in_osmium(edit bench, "B1", monday_at(9))
  bench.set_leaving_time(monday_at(17), monday_at(9), monday_at(24))
  bench
}

// Adds a batch on Standard epoxy that has had so many changes, the last of them at this time. Each
// bath before that had a minute more than its time.
pub fn add_standard(edit bench: Bench, label: Str, made: Int, last_at: Time) {
  steps = examples.standard().steps
  change_times = List.filled_by(
    made,
    step => last_at - steps[step..made - 1].sum(bath => bath.duration() + minute),
  )

  add_with_changes(edit bench, label, examples.standard(), change_times)
}

// MK made a change at each of these times, and ticked whatever warnings it brought.
fn add_with_changes(edit bench: Bench, label: Str, protocol: Protocol, change_times: [Time]) {
  id = bench.add(label, "Liver", protocol)
  for step, at in change_times {
    bench.confirm(
      id,
      step,
      at,
      Change { ..change_at(at, label: label), accepted: bench.warnings(id, at, at, any_return) },
      any_return,
    )
  }
}

// The changes that take Standard epoxy into each of these baths.
pub const into_rinse = 3
pub const into_osmium = 4
pub const into_ethanol = 9
pub const into_resin = 15

// Each break's start and end are in minutes.
pub fn away_for(breaks: [(Int, Int)]) -> Away {
  Away {
    back_at: any_return,
    breaks: List.filled_by(breaks.size, id => Break {
      id,
      start: breaks[id].0 * minute,
      end: breaks[id].1 * minute,
    }),
  }
}

// A generated break's start and length, in minutes.
pub type Breaks = List<(u8, Bath)> where it.size <= 3

// `due` is in minutes.
pub fn job_at(batch_id: Int, next: Size, due: Int) -> Job {
  Job { batch_id, label: "B{batch_id}", moves: short_protocol().moves(), next, due: due * minute }
}

// A generated job is made from these.
pub type Hands = Int where 1 <= it <= 4
pub type Bath = Int where 1 <= it <= 25
pub data Drawn { steps: List<(Hands, Bath, Bool)>, made: u8, due: i8, is_resting: Bool }

pub fn Drawn.job(self, batch_id: Int) -> Job {
  var moves = @steps[..min(@steps.size, 6)].map(((hands, bath, is_safe)) => Move {
    hands: hands * minute,
    bath: bath * minute,
    is_safe,
  })

  moves.push(Move { hands: minute, bath: 0, is_safe: true })
  Job { batch_id, label: "B{batch_id}", next: Int(@made) % moves.size, moves, due: Int(@due) * 20 }
}
