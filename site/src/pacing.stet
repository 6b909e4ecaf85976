// Paces the practice clock. However fast it runs, it slows to real time when she's needed: for the
// next change, while one is in hand, or at her leaving time.
import ./rules/practice_clock { Speed }
import ./rules/protocol { Time }
import ./saving
import ./state

// Choosing a speed while a change is due runs on past it, which is how to practise being late.
pub fn set_speed(speed: Speed) {
  next = next_event()
  pace(speed, if next is some(at) and at > state.now { next } else { none })
}

pub fn skip_to(at: Time) {
  state.read_clock()
  real_ms = state.real_ms
  saving.change_practice_clock(clock => clock.skipped_to(real_ms, at))
  slow_for_next_change()
}

pub fn start_over() {
  state.read_clock()
  saving.restart_practice()
}

// This follows whatever may have moved the time at which she's next needed.
pub fn slow_for_next_change() {
  if state.is_practice {
    pace(state.clock.speed, if state.changing is none { next_event() } else { state.now })
  }
}

fn next_event() -> Time? {
  if state.visits.first() is some(visit) { visit.start } else { state.current.leaves_at }
}

fn pace(speed: Speed, slows_at: Time?) {
  state.read_clock()
  real_ms = state.real_ms
  saving.change_practice_clock(clock => clock.paced(real_ms, speed, slows_at))
}
