// The morning that practice begins with: four invented batches, all out of step.
import json { Json }
import ./batch { Change }
import ./bench { Bench }
import ./examples
import ./practice_clock { PracticeClock }
import ./protocol { Seconds, Time, hour, minute }

pub data Practice { bench: Bench, clock: PracticeClock }

pub Practice is Json

// `start` is 10:30 in the morning, and she has to leave at 16:30. She's back the next morning
// even at a weekend, or N17 would be heading for a bath that won't last.
pub fn Practice.new(start: Time, next_morning: Time, real_ms: Int) -> Practice {
  bench = morning_bench(start, next_morning) catch _ {
    panic("the invented history keeps every rule")
  }

  Practice { bench, clock: PracticeClock { real_ms, shown_ms: start * 1000 } }
}

fn morning_bench(start: Time, back_at: Time) -> Bench {
  yesterday = start - 24 * hour
  midnight = start + 13 * hour + 30 * minute
  var bench = Bench()
  bench.set_leaving_time(start + 6 * hour, start, midnight)
  bench.set_return(back_at, start)

  kidney = bench.add("K41", "Mouse kidney cortex", examples.standard())
  work(edit bench, kidney, yesterday + 3 * hour, 3, back_at)
  work(edit bench, kidney, start - hour + 45, 1, back_at)

  nerve = bench.add("N17", "Rat sciatic nerve", examples.standard())
  work(edit bench, nerve, yesterday - hour, 9, back_at)
  work(edit bench, nerve, start - 6 * minute, 1, back_at)

  leaf = bench.add("L08", "Arabidopsis leaf", examples.acrylic())
  work(edit bench, leaf, start - 27 * minute, 1, back_at)

  heart = bench.add("H23", "Zebrafish heart", examples.standard())
  work(edit bench, heart, start - 10 * minute, 1, back_at)
  bench
}

// Makes so many changes in a row, the first of them at `first_at`.
fn work(edit bench: Bench, id: Int, first_at: Time, count: Int, back_at: Time) {
  var at = first_at
  for _ in 0..count {
    (label, step) = (bench.batches[id].label, bench.batches[id].changes.size)
    accepted = bench.warnings(id, at, at, back_at)
    bench.confirm(
      id,
      step,
      at,
      Change { at, operator: "Trainee", label_read: label, coverage: :covered, accepted },
      back_at,
    )

    at = (bench.batches[id].due() else at) + time_taken(step)
  }
}

// Nobody's hands are perfectly regular.
fn time_taken(step: Int) -> Seconds { 25 + step * 17 % 30 }
