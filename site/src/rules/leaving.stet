// Which leaving times can be set, and which is offered once the last has passed.
import ./protocol { Time, hour }
import ./times

// The page can't know whether she's going home or working late. A time tomorrow that's further off
// than this would have it plan changes all night.
const furthest_ahead = 12 * hour

pub fn is_allowed(leaves_at: Time, now: Time, midnight: Time) -> Bool {
  leaves_at < midnight or leaves_at - now <= furthest_ahead
}

// When the clocks next show the leaving time that has passed, if she may set that.
pub fn offer(passed: Time, now: Time) -> Time? {
  shown = times.time_of_day(passed)
  today = times.on_day(now, shown)
  next = if today > now { today } else { times.on_day(now, shown, days_later: 1) }
  if is_allowed(next, now, times.next_midnight(now)) { next } else { none }
}
