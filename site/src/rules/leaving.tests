import messages
import ./protocol { minute }

// Behind UTC, so that an evening here is already tomorrow there.
with Intl = messages.English { offset: -8h }

// A time on Monday 2027-03-01. Hours from 24 on are on the days after it.
fn at(hours: Int, minutes: Int = 0) -> Time { 1_803_888_000 + hours * hour + minutes * minute }

test "tomorrow is offered from exactly 12 hours before, and today from 04:00" {
  expect offer(at(5, 6), at(17, 6) - 1) is none
  expect offer(at(5, 6), at(17, 6)) == at(24 + 5, 6)
  expect offer(at(0), at(12) - 1) is none
  expect offer(at(17), at(24) - 1) is none
  expect offer(at(12), at(24)) == at(24 + 12)
  expect offer(at(17), at(24)) is none
  expect offer(at(17), at(24 + 4) - 1) is none
  expect offer(at(17), at(24 + 4)) == at(24 + 17)
  expect offer(at(17), at(24 + 17)) is none
}

type MinuteOfDay = Int where 0 <= it < 1440

test "the offer agrees with watching the clock, however old the leaving time is" (
  leaves: MinuteOfDay,
  now: MinuteOfDay,
  days_ago: u8,
) {
  var next = now + 1
  while next % 1440 != leaves { next += 1 }
  expected = if (240 <= now and next < 1440) or next - now <= 720 {
    some(at(0, next))
  } else {
    none
  }

  expect offer(at(-24 * Int(days_ago), leaves), at(0, now)) == expected
}

test "an offer that would keep her at the bench at 03:00 is for at most 12 hours" (
  leaves: MinuteOfDay,
  now: MinuteOfDay,
) {
  next = offer(at(-24, leaves), at(0, now)) else return
  if [at(3), at(24 + 3)].any(night => at(0, now) <= night < next) {
    expect next - at(0, now) <= 12 * hour
  }
}

test "she's usually back at the first 08:00 on a weekday that's after now and her leaving time" {
  expect usual_return(at(9), each(none, some(at(17)))) == at(32)
  expect usual_return(at(8) - 1, each(none, some(at(-55)))) == at(8)
  expect usual_return(at(8), none) == at(32)
  expect usual_return(at(7), at(8)) == at(32)
  expect usual_return(at(20), at(25)) == at(32)
  expect usual_return(at(4 * 24 + each(9, 24, 48)), at(4 * 24 + 17)) == at(7 * 24 + 8)
}
