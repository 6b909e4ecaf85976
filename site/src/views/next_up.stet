// The one thing to do next.
import ../entries
import ../rules/batch { Batch }
import ../rules/job { Visit }
import ../rules/times
import ../rules/typed { is_written }
import ../rules/wording
import ../state
import ./overstay { PresentOverstay }
import ./scanning { OpenerButton }
import ./vial { Vial }

import icons { Icon }

pub view NextUp() {
  live next = state.visits.first()
  live is_due = @next is some(visit) and visit.start <= state.now

  <section class="panel next" class.due={@is_due} aria-label="Next change" tabindex="-1">
    if @next is some(visit) and state.current.batches.get(visit.batch_id) is some(batch) {
      <NextChange visit={visit} batch={batch}/>
    } else {
      <NothingToDo/>
    }
  </section>
}

view NextChange(visit: Visit, batch: Batch) {
  live is_due = visit.start <= state.now

  <div class="picture"><Vial batch={batch}/></div>
  <div class="what">
    <p class="eyebrow" role="status">
      if @is_due {
        "{batch.label} is due now"
      } else {
        "Next, at {times.near(visit.start, state.now)}"
      }
    </p>
    <h2>
      <span class="vial-label">{batch.label}</span>
      if batch.next_bath() is some(bath) { " into {bath.fluid}" } else { " comes out" }
    </h2>
    <p class="muted">
      {batch.specimen}
      if batch.bath() is some(bath) {
        "{if batch.specimen == "" { "Now" } else { ", now" }} in {bath.fluid}"
      }
    </p>
    if batch.next_bath() is some(bath) and is_written(bath.note) {
      <p class="note"><Icon name={icons.info}/>{bath.note}</p>
    }
    <PresentOverstay id={visit.batch_id}/>
  </div>
  <div class="when">
    <p class="big" role="timer">
      if not @is_due {
        {times.countdown(visit.start - state.now)}
      } else if visit.is_urgent {
        "+{times.countdown(state.now - visit.due)}"
      } else {
        "Ready"
      }
    </p>
    <OpenerButton
      class="primary"
      disabled={not @is_due}
      on.click={entries.begin_change(visit.batch_id, visit.step)}
    >
      "Begin the change"
    </OpenerButton>
  </div>
}

view NothingToDo() {
  <div class="picture moon">
    <Icon name={if state.stranded.is_empty() { icons.moon } else { icons.triangle_alert }}/>
  </div>
  <div class="what">
    if state.outlooks.is_empty() {
      <h2>"The bench is clear"</h2>
      <p class="muted">"Add a batch, and its first change will appear here."</p>
    } else if state.needs_leaving_time {
      <h2>"When must you leave?"</h2>
      <p class="muted">
        "Nothing more is planned until you set a leaving time that's still to come."
      </p>
    } else {
      <h2>"Nothing more before you leave"</h2>
      <p class="muted">
        if state.stranded.is_empty() {
          "Every batch that has been started is in a bath where it can stay overnight."
        } else {
          {wording.of_stranded(state.stranded)}
        }
      </p>
    }
  </div>
}
