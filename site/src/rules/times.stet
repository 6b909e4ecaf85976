// Times as the page writes them, on a 24-hour clock in the device's zone. If that isn't known,
// they're in UTC, which the record then says.
import locale
import time { TimeOfDay }
import ./protocol { Seconds, Time, hour, minute }

const day = 24 * hour

// As in 4:05 or 1:04:05.
pub fn countdown(length: Seconds) -> Text {
  (minutes, seconds) = (length % hour / minute, (length % minute).zero_pad(2))
  if length < hour {
    "{minutes}:{seconds}"
  } else {
    "{length / hour}:{minutes.zero_pad(2)}:{seconds}"
  }
}

// As in 1 h 4 min 5 s, without the parts that are zero.
pub fn exact(length: Seconds) -> Text {
  if length == 0 { return "0 s" }
  parts = [(length / hour, "h"), (length % hour / minute, "min"), (length % minute, "s")]
  parts.filter(part => part.0 != 0).map(part => "{part.0} {part.1}").join(" ")
}

// The same, rounded up to a whole minute.
pub fn rough(length: Seconds) -> Text { exact(length.ceil_div(minute) * minute) }

// As in 09:05.
pub fn clock(at: Time) -> Text {
  shown = time_of_day(at)
  "{shown.hour.zero_pad(2)}:{shown.minute.zero_pad(2)}"
}

pub fn clock_with_seconds(at: Time) -> Text { "{clock(at)}:{time_of_day(at).second.zero_pad(2)}" }

// The time, after its weekday unless that's today, or after its date if it's about a week away.
pub fn near(at: Time, now: Time) -> Text {
  if date(at) == date(now) { return clock(at) }
  if (at - now).abs() > 6 * day { return "{date(at)} {clock(at)}" }
  "{locale.date(date(at), :short_weekday)} {clock(at)}"
}

// A time by which something is over. It's rounded up, so that a late finish never reads as on time.
pub fn done_by(at: Time, now: Time) -> Text { near(at.ceil_div(minute) * minute, now) }

// As in 2027-03-01 09:05:00.
pub fn stamp(at: Time) -> Text { "{date(at)} {clock_with_seconds(at)}" }

// As in +01:00.
pub fn zone(at: Time) -> Text {
  (sign, size) = (if offset(at) < 0 { "-" } else { "+" }, offset(at).abs())
  "{sign}{(size / hour).zero_pad(2)}:{(size % hour / minute).zero_pad(2)}"
}

pub fn date(at: Time) -> time.Date { time.date(Moment.from_seconds(at + offset(at))) }

pub fn time_of_day(at: Time) -> TimeOfDay {
  TimeOfDay.from_ms_since_midnight((at + offset(at)).floor_mod(day) * 1000)
}

// When the clocks show this time, on the day of `now` or so many days after it.
pub fn on_day(now: Time, shown: TimeOfDay, days_later: Int = 0) -> Time {
  wanted = date(now).plus_days(days_later) else panic("the date is far from the calendar's ends")
  on_date(wanted, shown)
}

pub fn on_date(wanted: time.Date, shown: TimeOfDay) -> Time {
  moment = locale.moment_at(wanted, shown)
    else locale.moment_at(wanted, shown, zone: "UTC")
    else panic("every host knows UTC")
  moment.seconds()
}

pub fn next_midnight(now: Time) -> Time { on_day(now, o_clock(0), days_later: 1) }

pub fn o_clock(hours: Int, minutes: Int = 0) -> TimeOfDay {
  TimeOfDay.from_ms_since_midnight((hours * hour + minutes * minute) * 1000)
}

fn offset(at: Time) -> Seconds {
  (locale.utc_offset(Moment.from_seconds(at)) else 0s).ms() / 1000
}
