// The controls of the practice clock. The real bench has none.
import ../entries
import ../pacing
import ../rules/practice_clock { Speed }
import ../rules/protocol { minute }
import ../rules/times
import ../state

import icons { Icon }
import widgets/dialog

pub view ModeSwitch() {
  <div class="segmented" role="group" aria-label="Mode">
    <button aria-pressed={state.is_practice} on.click={state.set_practice(true)}>"Practice"</button>
    <button aria-pressed={not state.is_practice} on.click={state.set_practice(false)}>
      "Real bench"
    </button>
  </div>
}

pub view PracticeBar() {
  <section class="practice" aria-label="Practice clock">
    <p>
      <b>"Practice."</b>
      if state.clock.is_slowed(state.now) {
        " The clock has slowed to real time, to wait for you."
      } else {
        " Invented batches on a pretend clock. Nothing here is a real record."
      }
    </p>
    <div class="segmented" role="group" aria-label="Speed">
      for speed in Speed.all {
        <button
          class="small"
          aria-pressed={speed == state.clock.speed}
          on.click={pacing.set_speed(speed)}
        >
          {speed.label}
        </button>
      }
    </div>
    <button class="small" on.click={skip_ahead()}>
      <Icon name={icons.skip_forward}/>
      if state.visits.is_empty() { "Skip to next morning" } else { "Skip to next change" }
    </button>
    <button class="small" on.click={pacing.skip_to(state.exact_now() + 10 * minute)}>
      "+10 min"
    </button>
    <button class="small ghost" on.click={ask_to_restart()}>"Start over"</button>
  </section>
}

fn skip_ahead() {
  if state.visits.first() is some(visit) { return pacing.skip_to(visit.start) }
  arrival = times.o_clock(8, minutes: 30)
  is_before_arrival = times.on_day(state.now, arrival) > state.now
  morning = times.on_day(state.now, arrival, days_later: if is_before_arrival { 0 } else { 1 })
  pacing.skip_to(morning)
  if state.current.leaves_at is some(at) {
    entries.set_leaving_time(times.on_day(morning, times.time_of_day(at)))
  }
}

action ask_to_restart() {
  skip if running

  detail = "The practice batches and their records go. Your real bench and protocols stay."
  if await dialog.confirm("Start the practice over?", detail: detail, accept: "Reset practice") {
    pacing.start_over()
  }
}
