// Which leaving times can be set, which is offered once the last has passed, and when she's back.
import ./protocol { Time, hour }
import ./times

// The page can't know whether she's going home or working late. A time tomorrow that's further off
// than this would have it plan changes all night.
const furthest_ahead = 12 * hour

// Before this hour she may still be finishing yesterday, so that limit holds for today's offer too.
const first_hour_of_morning = 4

pub const usual_arrival = times.o_clock(8)

pub fn is_allowed(leaves_at: Time, now: Time, midnight: Time) -> Bool {
  leaves_at < midnight or leaves_at - now <= furthest_ahead
}

// When the clocks next show the leaving time that has passed, unless that means a long night.
pub fn offer(passed: Time, now: Time) -> Time? {
  shown = times.time_of_day(passed)
  today = times.on_day(now, shown)
  next = if today > now { today } else { times.on_day(now, shown, days_later: 1) }
  is_daytime = times.time_of_day(now).hour >= first_hour_of_morning
  is_same_day = is_daytime and next < times.next_midnight(now)
  if is_same_day or next - now <= furthest_ahead { next } else { none }
}

// The first 08:00, Monday to Friday, after both now and her leaving time.
pub fn usual_return(now: Time, leaves_at: Time?) -> Time {
  gone = max(now, leaves_at else now)
  var days_later = 0
  loop {
    morning = times.on_day(gone, usual_arrival, days_later: days_later)
    if morning > gone and times.date(morning).weekday() <= 5 { return morning }
    days_later += 1
  }
}
