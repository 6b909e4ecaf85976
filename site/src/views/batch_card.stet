// One batch on the bench: where it is, how long it has left, and where it can be left tonight.
import ../entries
import ../rules/batch { Batch }
import ../rules/outlook { Outlook }
import ../rules/times
import ../state
import ./batch_menu { BatchMenu }
import ./countdown { Countdown }
import ./overstay { OverstayNotice }
import ./route { Route }
import ./scanning { OpenerButton }
import ./vial { Vial }

import icons { Icon }

pub view BatchCard(outlook: Outlook) {
  live batch = outlook.batch
  live verb = verb_for(@batch)

  <article class="panel batch" aria-label="Batch {@batch.label}">
    <div class="present">
      <div class="picture"><Vial batch={@batch}/></div>
      <div class="names">
        <h3>
          <span class="vial-label">{@batch.label}</span> " "
          <span class="specimen">{@batch.specimen}</span>
        </h3>
        <p class="place">
          if @batch.bath() is some(bath) {
            <b>{bath.fluid}</b>
            " · bath {@batch.changes.size} of {@batch.protocol.steps.size}"
          } else {
            <b>"Not started"</b>
          }
          " · {@batch.protocol.name}"
          if @batch.protocol.is_illustrative() { " (illustrative)" }
        </p>
      </div>
      <div class="timer"><Countdown batch={@batch}/></div>
      <div class="progress">
        <Route
          steps={@batch.protocol.steps}
          made={@batch.changes.size}
          tonight={outlook.changes_by_tonight()}
          wont_last={outlook.wont_last}
        />
      </div>
      <div class="buttons">
        <OpenerButton
          aria-label="{@verb} {@batch.label}"
          on.click={entries.begin_change(outlook.id, @batch.changes.size)}
        >
          {@verb}
        </OpenerButton>
        <BatchMenu outlook={outlook}/>
      </div>
      for overstay in outlook.overstays {
        <div class="notice"><OverstayNotice batch={@batch} overstay={overstay}/></div>
      }
    </div>
    <SafeStop outlook={outlook}/>
  </article>
}

fn verb_for(batch: Batch) -> Text {
  if batch.changes.is_empty() { return "Start" }
  if batch.time_left(state.now) > 0 { return "Cut short" }
  if batch.next_bath() is none { "Finish" } else { "Change" }
}

view SafeStop(outlook: Outlook) {
  live batch = outlook.batch
  live is_late = outlook.stop is :stranded(_)
    or (outlook.stop is :overtime(_) and state.current.leaves_at is not none)

  <div class="stop" class.late={@is_late}>
    <p class="eyebrow">
      <Icon name={if @is_late { icons.triangle_alert } else { icons.moon }}/>
      if @is_late { "No safe stop before you leave" } else { "Last safe stop today" }
    </p>
    <p class="where">
      match outlook.stop {
        :reached(visit) | :overtime(visit) => {
          <strong>{@batch.place_name(visit.step)}</strong>
          " by {times.done_by(visit.end, state.now)}"
        }
        :stranded(runs_out) => {
          "Its stay in "
          <strong>{@batch.place_name(outlook.changes_by_tonight() - 1)}</strong>
          if runs_out < state.now { " ran out at " } else { " runs out at " }
          {times.near(runs_out, state.now)}
          if times.date(runs_out) == times.date(state.now) { " today" }
        }
        :stays => <strong>"Stays in {@batch.place_name(@batch.changes.size - 1)}"</strong>
        :not_started if state.needs_leaving_time => <strong>"Not planned yet"</strong>
        :not_started => <strong>"None, so don't start it"</strong>
      }
    </p>
    <p class="why">
      if outlook.stop is :stranded(_) { "It won't last until an hour after you're back. " }
      {explanation(outlook)}
    </p>
  </div>
}

fn explanation(outlook: Outlook) -> Text {
  leaves_at = state.current.leaves_at else return "Enter when you must leave, to plan further."
  if outlook.stop is :overtime(visit) {
    return "That's {times.rough(visit.end - leaves_at)} after you must leave."
  }

  if outlook.visits.last() is some(last) and last.end > leaves_at {
    return "It gets there {times.rough(last.end - leaves_at)} after you must leave."
  }

  if state.needs_leaving_time { return "Set a new leaving time, to plan further." }
  if outlook.is_resting { return "You chose to take it no further today." }
  beyond = outlook.beyond else return "Nothing is left for tomorrow."
  if beyond.step == outlook.batch.protocol.steps.size {
    return "Finishing the run would take until {times.done_by(beyond.end, state.now)}."
  }

  place = outlook.batch.place_name(beyond.step)
  going_on = "Going on to {place} would take until {times.done_by(beyond.end, state.now)}"
  if not outlook.wont_last.has(beyond.step) { return "{going_on}." }
  if beyond.end > leaves_at { return "{going_on}, and it won't last until you're back." }
  "{place} won't last until you're back, and there's no time to get past it today."
}
