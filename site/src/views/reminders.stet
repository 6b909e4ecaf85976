// What calls her back to the bench when she's looking at something else.
import ../chime
import ../navigation
import ../rules/times
import ../saving
import ../state
import ./damage_notice { DamageNotice }
import ./unsaved_work { UnsavedWork }

import icons { Icon }

const page_name = "Specimen Embedding Bench Guide"

live next = state.visits.first()

live next_label = if @next is some(visit) {
  state.current.batches[visit.batch_id].label
} else {
  ""
}

live due_change: (Int, Int)? = if @next is some(visit) and visit.start <= state.now {
  (visit.batch_id, visit.step)
} else {
  none
}

live is_really_due = state.owed_on_real_bench is some(job) and job.due <= state.real_now

// A real bath that can't be paused chimes again each minute, until she begins a real change.
task chime_when_due {
  run while @due_change is not none or @is_really_due
  restart on @due_change, @is_really_due

  chime.ring()
  while @is_really_due {
    await sleep(1m)
    if state.is_practice or state.changing is none { chime.ring() }
  }
}

pub view ChimeSwitch() {
  <button
    class="ghost icon"
    aria-label="Chime"
    aria-pressed={chime.is_on}
    data-tip="Chime when a change is due"
    on.click={chime.toggle()}
  >
    <Icon name={if chime.is_on { icons.bell } else { icons.bell_off }}/>
  </button>
}

pub view Reminders() {
  <title>{title()}</title>
  if state.is_practice and state.owed_on_real_bench is some(job) {
    <p class="reminder" class.grave={@is_really_due} role="status">
      "On your real bench, {job.label} is due at {times.near(job.due, state.real_now)}."
      <button class="small" on.click={go_to_real_bench()}>"Leave practice"</button>
    </p>
  }
  if @due_change is not none and navigation.screen != :bench {
    <p class="reminder" role="status">
      "{@next_label} is due now."
      <button class="small" on.click={navigation.show(:bench)}>"Go to the bench"</button>
    </p>
  }
  if saving.is_work_unsaved {
    <UnsavedWork/>
    <p class="reminder grave" role="alert">
      "This browser couldn't save the latest change. Keep the tab open, and download and delete some old records, or anything that's reported as damaged, to make room."
    </p>
  }
  <DamageNotice contents={:batches}/>
  <DamageNotice contents={:protocols}/>
}

fn title() -> Text {
  visit = @next else return page_name
  left = if visit.start > state.now { times.countdown(visit.start - state.now) } else { "Due" }
  "{left} · {@next_label}{if state.is_practice { " (practice)" } else { "" }} · {page_name}"
}

fn go_to_real_bench() {
  state.set_practice(false)
  navigation.show(:bench)
}
