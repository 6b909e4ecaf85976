// The bench in use and the time on its clock. The real bench and the practice one are kept apart,
// each with its own clock, so a practice time can't get onto a real record.
import page
import ./rules/bench { Bench }
import ./rules/leaving
import ./rules/outlook
import ./rules/protocol { Time }
import ./rules/times
import ./saving

// The change that the technician is being guided through.
pub data Changing { id: Int, step: Int }

pub var changing: Changing? = none
pub var is_practice = starts_in_practice()
pub var real_ms: Int = Clock.now().ms()

pub live clock = saving.practice.clock
pub live real_now: Time = @real_ms.floor_div(1000)
pub live now: Time = if @is_practice { @clock.read(@real_ms) } else { @real_now }

pub live current: Bench = if @is_practice { saving.practice.bench } else { saving.real_bench }

pub live offered_leaving_time: Time? = if @current.leaves_at is some(at) and at < @now {
  leaving.offer(at, @now)
} else {
  none
}

pub live is_offer_for_today =
  @offered_leaving_time is some(at) and times.date(at) == times.date(@now)

// She's asked at the start of a day. At the end of one, she can just go home.
pub live needs_leaving_time = @current.leaves_at is none or @is_offer_for_today

pub live breaks = @current.breaks_left(@now)

pub live back_at: Time =
  @current.entered_return(@now) else leaving.usual_return(@now, @current.leaves_at)

live day = outlook.of_day(@current, @now, @back_at)

pub live visits = @day.visits
pub live outlooks = @day.outlooks

// The labels of the batches that the plan leaves in a bath that won't last.
pub live stranded = @outlooks.filter(one => one.stop is :stranded(_)).map(one => one.batch.label)

// The first real change that can't be put off, which practice mustn't hide.
pub live owed_on_real_bench =
  saving.real_bench.jobs(@real_now).filter(job => job.is_mid_stretch()).min_by(job => job.due)

// Ticks only refresh the screen. If a browser holds them back, no time is lost.
task follow_clock {
  loop {
    await sleep(250ms)
    read_clock()
  }
}

task catch_up_when_shown {
  loop {
    await Window.wait_for(["visibilitychange"])
    read_clock()
  }
}

pub fn read_clock() { @real_ms = Clock.now().ms() }

// The time at this very moment, for the record, and not as of the last tick.
pub fn exact_now() -> Time {
  read_clock()
  @now
}

pub fn set_changing(changing: Changing?) { @changing = changing }

pub fn set_practice(is_practice: Bool) { @is_practice = is_practice }

task remember_mode {
  restart on @is_practice

  for area in [page.StorageArea.session, :local] {
    _ = Storage.set(area, "mode", if @is_practice { "practice" } else { "real" })
  }
}

// Each tab has a mode of its own, so practising in one can't take the real bench out of another. A
// new tab starts in the mode that was last chosen.
fn starts_in_practice() -> Bool {
  (Storage.get(:session, "mode") else Storage.get(:local, "mode") else "practice") == "practice"
}
