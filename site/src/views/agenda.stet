// The day's plan in words.
import ../rules/job { Visit }
import ../rules/times
import ../rules/wording
import ../state

import fields
import icons { Icon }
import locale
import extra/data_table { column }

pub data Entry { id: Text, time: Text, vial: Text, change: Text, remark: Text }

pub Entry is fields.Fields

// Once stretches have begun, a clash between them can't be avoided, but she can be ready for it.
pub view Clashes() {
  live waiting = state.visits.filter(visit => visit.wait(state.now) > 0)

  if @waiting.first() is some(visit) {
    <p class="alert warning clashes">
      "Two vials need you at once. {state.current.batches[visit.batch_id].label} will have to wait "
      "until {times.near(visit.start, state.now)} for your hands."
      if @waiting.size > 1 { " In all, {@waiting.size} changes will wait." }
    </p>
  }
}

// A stretch that has begun keeps its times, even through a break.
pub view Interruptions() {
  for one in state.breaks {
    for outlook in state.outlooks {
      needed = outlook.visits
        .filter(visit => visit.overlaps(one.period()))
        .map(visit => times.near(visit.start, state.now))
      first = needed.first() else continue
      <p class="alert warning interruption">
        "{outlook.batch.label} needs you at {first}, during {wording.of_break(one, state.now)}"
        if needed.size > 1 { ", and again at {locale.list(needed[1..])}." } else { "." }
      </p>
    }
  }
}

pub view Agenda() {
  var is_open = false

  <div class="agenda">
    <button class="ghost" aria-expanded={@is_open} on.click={@is_open = not @is_open}>
      <Icon name={if @is_open { icons.chevron_down } else { icons.chevron_right }}/>
      "{state.visits.size.with_noun("change", "changes")} to come"
    </button>
    if @is_open { <Entries/> }
  </div>
}

view Entries() {
  live columns = [
    column("time", "Time", sortable: false, width: 110),
    column("vial", "Vial", sortable: false, width: 130),
    column("change", "Change to", sortable: false, width: 260),
    column("remark", "Remark", sortable: false, cell_class: "wrap"),
  ]
  live entries = state.visits.map(visit => entry_for(visit))
  live listing = data_table.table(@entries, entry => entry.id, @columns, is_paged: false)

  <data_table.Table
    table={@listing}
    label="Changes to come"
    empty="None is planned."
    cards={false}
    style.max-height="24rem"
  />
}

fn entry_for(visit: Visit) -> Entry {
  batch = state.current.batches[visit.batch_id]
  var remarks = List<Text>()
  if visit.wait(state.now) > 0 {
    remarks.push("Waits {times.rough(visit.wait(state.now))} for your hands.")
  }

  if state.outlooks.any(one => one.id == visit.batch_id and one.wont_last.has(visit.step)) {
    remarks.push("Won't last until you're back.")
  } else if visit.is_safe {
    remarks.push("Safe to leave.")
  } else if not visit.is_urgent {
    remarks.push("Begins a stretch that can't be paused.")
  }

  Entry {
    id: "{visit.batch_id}/{visit.step}",
    time: times.near(visit.start, state.now),
    vial: batch.label,
    change: batch.place_name(visit.step),
    remark: remarks.join(" "),
  }
}
