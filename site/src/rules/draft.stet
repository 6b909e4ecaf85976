// A protocol while it's being edited, when any part of it may be blank or wrong.
import unicode
import ./protocol { BathMinutes, HandsMinutes, Protocol, Stage, Step }
import ./typed { is_written }

pub data Row {
  key id: Int,
  fluid: Text = "",
  stage: Stage = :rinse,
  minutes: Text = "10",
  hands_minutes: Text = "1",
  is_safe_overnight: Bool = false,
  // This counts only while the bath is safe overnight.
  longest_hours: Text = "",
  note: Text = "",
}

// `replaces` is the protocol as it was when she began to edit it, unless this is a new one.
pub data Draft {
  replaces: Protocol? = none,
  name: Text = "",
  reference: Text = "",
  rows: List<Row>,
}

pub data Flaw { message: Text }

pub fn Draft.blank() -> Draft { Draft { rows: [Row { id: 0, stage: :fixation }] } }

pub fn Draft.editing(original: Protocol) -> Draft {
  rows = List.filled_by(original.steps.size, id => row_of(id, original.steps[id]))
  Draft { replaces: original, name: original.name, reference: original.reference, rows }
}

// A copy is made in order to be changed, so it doesn't inherit the original's approval.
pub fn Draft.copying(original: Protocol) -> Draft {
  Draft { name: "Copy of {original.name}", rows: Draft.editing(original).rows }
}

fn row_of(id: Int, step: Step) -> Row {
  Row {
    id,
    fluid: step.fluid,
    stage: step.stage,
    minutes: "{step.minutes}",
    hands_minutes: "{step.hands_minutes}",
    is_safe_overnight: step.is_safe_overnight,
    longest_hours: step.longest_hours.map(hours => "{hours}") else "",
    note: step.note,
  }
}

pub fn Draft.add_row(edit self) {
  @rows.push(Row { id: (@rows.map(row => row.id).max() else 0) + 1 })
}

// Returns whether it cleared the procedure that the protocol was checked against.
pub fn Draft.save_to(self, edit protocols: List<Protocol>) -> Bool {
  claim if fails { identical(protocols, old protocols) }
  claim if succeeds {
    any saved in protocols {
      are_as_entered(saved.steps, @rows)
        and saved.name == @name.trim()
        and result == outdates(self, saved.steps)
        and saved.reference == if result { "" } else { @reference.trim() }
    }
  }

  claim if succeeds {
    is_written(@name) and every row in @rows { is_written(row.fluid) }
  }

  // What's saved goes on citing the procedure that it came with only if it treats tissue the same.
  claim every saved in protocols {
    if not (old protocols).has(saved) and @replaces is some(was) and saved.reference != "" {
      not was.cites(saved.reference) or are_same_baths(was.steps, saved.steps)
    }
  }

  // Nothing is overwritten but the very version that she opened.
  claim every i, other in old protocols { other == @replaces or protocols.get(i) == other }

  if not is_written(@name) { fail Flaw { message: "Give the protocol a name." } }
  name_key = unicode.name_key(@name)
  others = protocols.filter(other => other != @replaces)
  if others.first_where(other => unicode.name_key(other.name) == name_key) is some(namesake) {
    fail Flaw {
      message: if namesake.name == @replaces?.name {
        "This protocol has been changed in another tab. Give yours a new name to keep both."
      } else {
        "Another protocol has that name."
      },
    }
  }

  var steps = List<Step>()
  for index, row in @rows {
    invariant are_as_entered(steps, @rows[..index])

    steps.push(row.to_step(index + 1))
  }

  if steps.is_empty() { fail Flaw { message: "A protocol needs at least one bath." } }

  is_outdated = @replaces is some(was)
    and was.cites(@reference.trim())
    and was.steps.map(treatment) != steps.map(treatment)
  reference = if is_outdated { "" } else { @reference.trim() }
  finished = Protocol { name: @name.trim(), reference, steps }
  match protocols.find_where(other => other == @replaces) {
    some(index) => protocols[index] = finished
    none => protocols.push(finished)
  }

  is_outdated
}

// The part of a bath that a procedure vouches for.
fn treatment(step: Step) -> (Text, Int, Bool, u32?) {
  (step.fluid, step.minutes, step.is_safe_overnight, step.longest_hours)
}

// She has changed the baths to these, and left the old procedure's name in its field.
spec fn outdates(draft: Draft, steps: [Step]) -> Bool {
  draft.replaces is some(was)
    and was.cites(draft.reference.trim())
    and not are_same_baths(was.steps, steps)
}

spec fn are_same_baths(was: [Step], now: [Step]) -> Bool {
  was.size == now.size and every i, step in was {
    now[i].fluid == step.fluid
      and now[i].minutes == step.minutes
      and now[i].is_safe_overnight == step.is_safe_overnight
      and now[i].longest_hours == step.longest_hours
  }
}

// The plan takes its times and its overnight stops from these steps.
spec fn are_as_entered(steps: [Step], rows: [Row]) -> Bool {
  steps.size == rows.size and every i, row in rows { is_as_entered(steps[i], row) }
}

spec fn is_as_entered(step: Step, row: Row) -> Bool {
  step.fluid == row.fluid.trim()
    and step.stage == row.stage
    and row.minutes.trim().to_int() == step.minutes
    and row.hands_minutes.trim().to_int() == step.hands_minutes
    and step.is_safe_overnight == row.is_safe_overnight
    and match step.longest_hours {
      some(hours) => row.longest_hours.trim().to_int() == Int(hours)
      none => not (row.is_safe_overnight and is_written(row.longest_hours))
    }
    and step.note == row.note.trim()
}

fn Row.to_step(self, number: Int) -> Step {
  claim if succeeds { is_as_entered(result, self) and is_written(@fluid) }

  if not is_written(@fluid) { fail Flaw { message: "Bath {number} needs a fluid." } }
  minutes = BathMinutes.of(@minutes.trim().to_int() else 0) else fail Flaw {
    message: "Bath {number} needs a time in whole minutes, from 1 to 10080 (a week).",
  }

  hands_minutes = HandsMinutes.of(@hands_minutes.trim().to_int() else 0) else fail Flaw {
    message: "Bath {number} needs a hands-on time in whole minutes, from 1 to 120.",
  }

  var longest_hours: u32? = none
  if @is_safe_overnight and is_written(@longest_hours) {
    hours = u32.of(@longest_hours.trim().to_int() else 0) else 0
    if Int(hours) * 60 <= minutes {
      fail Flaw {
        message: "Bath {number} needs a longest stay in whole hours, longer than its minutes, or none.",
      }
    }

    longest_hours = hours
  }

  Step {
    fluid: @fluid.trim(),
    stage: @stage,
    minutes,
    hands_minutes,
    is_safe_overnight: @is_safe_overnight,
    longest_hours,
    note: @note.trim(),
  }
}
