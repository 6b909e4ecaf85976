// Small values for the rules' tests to share.
import ./batch { Change }
import ./protocol { Protocol, Step, Time }

// Every change takes a minute. The stretch from osmium to ethanol can't be paused, and takes 33.
pub fn short_protocol() -> Protocol {
  Protocol {
    name: "Short",
    steps: [
      Step { fluid: "Fixative", stage: :fixation, minutes: 30, is_safe_overnight: true },
      Step { fluid: "Osmium", stage: :osmium, minutes: 20 },
      Step { fluid: "Water", stage: :rinse, minutes: 10 },
      Step { fluid: "Ethanol", stage: :dehydration, minutes: 10, is_safe_overnight: true },
    ],
  }
}

pub fn change_at(at: Time, label: Str = "A1", reason: Str = "") -> Change {
  Change { at, operator: "MK", label_read: label, coverage: :covered, early_reason: reason }
}
