// The clock, the time at which she must leave, and whether she'll make it.
import ../entries
import ../rules/protocol { Time }
import ../rules/times
import ../rules/wording
import ../state

import locale
import time { TimeOfDay }

pub view DayPanel() {
  live leaves_at = state.current.leaves_at
  live today = times.date(state.now)

  <section class="panel day" aria-label="Your day">
    <div class="clocks">
      <div>
        <p class="eyebrow">
          "{locale.date(@today, :short_weekday)} {locale.date(@today, :month_and_day)}"
        </p>
        <p class="clock">{times.clock_with_seconds(state.now)}</p>
      </div>
      <label>
        <span class="eyebrow">"I must leave at"</span>
        <input
          type="time"
          value={@leaves_at.map(at => times.time_of_day(at))}
          on.change={leave_at(value)}
        />
      </label>
    </div>
    match @leaves_at {
      none => <p class="verdict asks">
        "Enter when you must leave, to see how far each batch can get."
      </p>
      some(at) if at < state.now => <LeavingTimePassed leaves_at={at}/>
      some(at) => <Verdict leaves_at={at}/>
    }
  </section>
}

// A time is always taken to be today's. Guessing that she meant tomorrow would promise her a day
// that she hasn't got.
fn leave_at(entered: TimeOfDay?) {
  if entered is some(shown) { entries.set_leaving_time(times.on_day(state.now, shown)) }
}

view Verdict(leaves_at: Time) {
  live late = state.outlooks
    .filter(one => one.visits.any(visit => visit.end > leaves_at))
    .map(one => one.batch.label)

  <p class="time-left">
    "{times.rough(leaves_at - state.now)} until {times.near(leaves_at, state.now)}"
  </p>
  <p class="verdict" class.late={not @late.is_empty() or not state.stranded.is_empty()}>
    match state.visits.last() {
      none if state.stranded.is_empty() => "No more changes are planned. You could leave now."
      none => "No more changes are planned."
      some(last)
        if @late.is_empty() => "On this plan, you're finished by {times.done_by(last.end, state.now)}."
      some(last) => "{locale.list(@late)} will keep you until {times.done_by(last.end, state.now)}."
    }
    if not state.stranded.is_empty() { " {wording.of_stranded(state.stranded)}" }
  </p>
}

view LeavingTimePassed(leaves_at: Time) {
  <p
    class="verdict"
    class.asks={state.needs_leaving_time}
    class.late={not state.visits.is_empty() or not state.stranded.is_empty()}
  >
    "Your leaving time, {times.near(leaves_at, state.now)}, has passed. "
    if state.visits.last() is some(last) {
      "You can't leave until {times.done_by(last.end, state.now)}."
    } else if state.stranded.is_empty() {
      "No batch is in a bath that can't be left."
    }
    if not state.stranded.is_empty() { " {wording.of_stranded(state.stranded)}" }
  </p>
  if state.offered_leaving_time is some(next) {
    <button on.click={entries.set_leaving_time(next)}>
      "Leave at {times.clock(leaves_at)} {if state.is_offer_for_today { "today" } else { "tomorrow" }}"
    </button>
  } else {
    <p class="muted">
      "If you're staying on, you can enter a later time. Otherwise, set tomorrow's when you're back."
    </p>
  }
}
