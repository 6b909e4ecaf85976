// What she does to the bench that's in use. Each entry is saved, and the practice clock keeps up.
import ./pacing
import ./rules/bench { Bench }
import ./rules/protocol { Time }
import ./rules/times
import ./rules/wording
import ./saving
import ./state { Changing }

import widgets/toasts

pub fn update<E>(edit_bench: pure fn(edit Bench) fails E) fails E {
  if state.is_practice {
    saving.change_practice_bench(bench => edit_bench(edit bench))
    pacing.slow_for_next_change()
  } else {
    saving.change_real_bench(bench => edit_bench(edit bench))
  }
}

pub fn set_leaving_time(leaves_at: Time) {
  set_at = state.exact_now()
  midnight = times.next_midnight(set_at)
  update(bench => bench.set_leaving_time(leaves_at, set_at, midnight)) catch refusal {
    toasts.show(wording.of_away_refusal(refusal), kind: :error)
  }
}

pub fn begin_change(id: Int, step: Int) {
  state.set_changing(Changing { id, step })
  pacing.slow_for_next_change()
}

pub fn end_change() {
  state.set_changing(none)
  pacing.slow_for_next_change()
}
