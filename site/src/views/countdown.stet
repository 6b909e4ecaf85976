import ../rules/batch { Batch }
import ../rules/times
import ../state

// The time left in a batch's bath, or how far past its time it is. Its size follows the text's.
pub view Countdown(batch: Batch) {
  due = batch.due() else return
  can_wait = batch.bath()?.is_safe_overnight else false

  <p class="countdown" class.over={due <= state.now and not can_wait} role="timer">
    if due > state.now {
      <strong>{times.countdown(due - state.now)}</strong>
      " "
      <small>"left, until {times.near(due, state.now)}"</small>
    } else if can_wait {
      <strong>"Ready"</strong>
      " "
      <small>"since {times.near(due, state.now)}"</small>
    } else {
      <strong>"+{times.countdown(state.now - due)}"</strong>
      " "
      <small>"over, due {times.near(due, state.now)}"</small>
    }
  </p>
}
