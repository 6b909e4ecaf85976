// Small values for the rules' tests to share.
import ./batch { Change }
import ./bench { Bench }
import ./examples
import ./job { Job }
import ./protocol { Move, Protocol, Step, Time, hour, minute }

// Every change takes a minute. The stretch from osmium to ethanol can't be paused, and takes 33.
pub fn short_protocol() -> Protocol {
  Protocol {
    name: "Short",
    steps: [
      Step { fluid: "Fixative", stage: :fixation, minutes: 30, is_safe_overnight: true },
      Step { fluid: "Osmium", stage: :osmium, minutes: 20 },
      Step { fluid: "Water", stage: :rinse, minutes: 10 },
      Step { fluid: "Ethanol", stage: :dehydration, minutes: 10, is_safe_overnight: true },
    ],
  }
}

pub fn change_at(at: Time, label: Str = "A1", reason: Str = "") -> Change {
  Change { at, operator: "MK", label_read: label, coverage: :covered, early_reason: reason }
}

// An hour of 2027-03-01 in UTC, which is the day that a page test begins on.
pub fn monday_at(hours: Int) -> Time { 1_803_859_200 + hours * hour }

// Adds a batch on Rapid biopsy that was fixed early on Monday, and went into osmium at this time.
pub fn add_in_osmium(edit bench: Bench, label: Str, osmium_at: Time) {
  id = bench.add(label, "Liver", examples.rapid())
  bench.set_leaving_time(osmium_at + hour, osmium_at, osmium_at)
  for step, at in [monday_at(7), monday_at(8), osmium_at] {
    bench.confirm(id, step, at, Change {
      ..change_at(at, label: label),
      accepted: bench.warnings(id, at, at),
    })
  }
}

// `due` is in minutes.
pub fn job_at(batch_id: Int, next: Size, due: Int) -> Job {
  Job { batch_id, label: "B{batch_id}", moves: short_protocol().moves(), next, due: due * minute }
}

// A generated job is made from these.
pub type Hands = Int where 1 <= it <= 4
pub type Bath = Int where 1 <= it <= 25
pub data Drawn { steps: List<(Hands, Bath, Bool)>, made: u8, due: i8, is_resting: Bool }

pub fn Drawn.job(self, batch_id: Int) -> Job {
  var moves = @steps[..min(@steps.size, 6)].map(((hands, bath, is_safe)) => Move {
    hands: hands * minute,
    bath: bath * minute,
    is_safe,
  })

  moves.push(Move { hands: minute, bath: 0, is_safe: true })
  Job { batch_id, label: "B{batch_id}", next: Int(@made) % moves.size, moves, due: Int(@due) * 20 }
}
