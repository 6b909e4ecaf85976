// The bench in use and the time on its clock. The real bench and the practice one are kept apart,
// each with its own clock, so a practice time can't get onto a real record.
import ./rules/bench { Bench }
import ./rules/outlook
import ./rules/practice_day { Practice }
import ./rules/protocol { Time }
import ./rules/times

import storage

// The change that the technician is being guided through.
pub data Changing { id: Int, step: Int }

pub var changing: Changing? = none
var real_ms: Int = Clock.now().ms()
var first_practice = new_practice()

live saved_bench = storage.slot("bench", Bench(), area: :unsent)
live saved_practice = storage.slot("practice", @first_practice)
live saved_mode = storage.slot("is_practice", true)

pub live is_practice = @saved_mode.value
pub live clock = @saved_practice.value.clock
pub live real_now: Time = @real_ms.floor_div(1000)
pub live now: Time = if @is_practice { @clock.read(@real_ms) } else { @real_now }

pub live current: Bench = if @is_practice {
  @saved_practice.value.bench
} else {
  @saved_bench.value
}

pub live visits = @current.plan(@now)
pub live outlooks = outlook.outlooks(@current, @visits, @now)

// Ticks only refresh the screen. If a browser holds them back, no time is lost.
task follow_clock {
  loop {
    await sleep(250ms)
    read_clock()
  }
}

task catch_up_when_shown {
  loop {
    await Window.wait_for(["visibilitychange"])
    read_clock()
  }
}

// Until it's saved, a reload would start the practice morning again.
task keep_first_practice {
  if @saved_practice.found is none { @saved_practice.set(@first_practice) }
}

fn read_clock() { @real_ms = Clock.now().ms() }

// The time at this very moment, for the record, and not as of the last tick.
pub fn exact_now() -> Time {
  read_clock()
  @now
}

pub fn update<E>(edit_bench: pure fn(edit Bench) fails E) fails E {
  if @is_practice {
    @saved_practice.change(practice => edit_bench(edit practice.bench))
  } else {
    @saved_bench.change(saved => edit_bench(edit saved))
  }
}

pub fn set_leaving_time(leaves_at: Time) {
  at = exact_now()
  update(it => it.set_leaving_time(leaves_at, at))
}

pub fn begin_change(id: Int, step: Int) { @changing = Changing { id, step } }

pub fn end_change() { @changing = none }

fn new_practice() -> Practice {
  moment = Clock.now()
  Practice(times.on_day(moment.seconds(), times.o_clock(10, minutes: 30)), moment.ms())
}
