// A clock for practice, which can run fast, pause and skip ahead. It's worked out from the real
// clock, and not from ticks, so it too stays true while the tab is hidden.
import json { Json }
import ./protocol { Time }

pub table Speed | label: Str | factor: Int {
  paused        | "Pause"    | 0
  real          | "1×"       | 1
  fast          | "60×"      | 60
  fastest       | "300×"     | 300
}

// It showed `shown_ms` when the real clock showed `real_ms`. A fast clock drops to real time at
// `slows_at`, or a change that took ten seconds to fill in would be ten minutes late.
pub data PracticeClock { real_ms: Int, shown_ms: Int, speed: Speed = :real, slows_at: Time? = none }

pub PracticeClock is Json

pub fn PracticeClock.read(self, real_ms: Int) -> Time { @read_ms(real_ms).floor_div(1000) }

fn PracticeClock.read_ms(self, real_ms: Int) -> Int {
  elapsed = max(real_ms - @real_ms, 0)
  at_full_speed = @shown_ms + elapsed * @speed.factor
  slows_at = @slows_at else return at_full_speed
  if @speed.factor <= 1 { return at_full_speed }
  fast_part = max(slows_at * 1000 - @shown_ms, 0)
  min(at_full_speed, @shown_ms + fast_part + elapsed - fast_part / @speed.factor)
}

pub fn PracticeClock.is_slowed(self, now: Time) -> Bool {
  @speed.factor > 1 and @slows_at is some(slows_at) and slows_at <= now
}

// Changes the pace from here on, without moving the hands.
pub fn PracticeClock.paced(self, real_ms: Int, speed: Speed, slows_at: Time?) -> PracticeClock {
  claim result.read(real_ms) == @read(real_ms)

  PracticeClock { real_ms, shown_ms: @read_ms(real_ms), speed, slows_at }
}

pub fn PracticeClock.skipped_to(self, real_ms: Int, at: Time) -> PracticeClock {
  claim result.read(real_ms) == max(at, @read(real_ms))

  PracticeClock { ..self, real_ms, shown_ms: max(at * 1000, @read_ms(real_ms)) }
}

pub proof fn never_runs_backward(clock: PracticeClock, earlier_ms: Int, later_ms: Int) {
  claim if earlier_ms <= later_ms { clock.read(earlier_ms) <= clock.read(later_ms) }
}
