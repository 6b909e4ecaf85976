// The morning that practice begins with: four invented batches, all out of step.
import json { Json }
import ./batch { Change }
import ./bench { Bench }
import ./examples
import ./practice_clock { PracticeClock }
import ./protocol { Seconds, Time, hour, minute }

pub data Practice { bench: Bench, clock: PracticeClock }

pub Practice is Json

// `start` is 10:30 in the morning, and she has to leave at 16:30.
pub fn Practice.new(start: Time, real_ms: Int) -> Practice {
  bench = morning_bench(start) catch _ { panic("the invented history keeps every rule") }
  Practice { bench, clock: PracticeClock { real_ms, shown_ms: start * 1000 } }
}

fn morning_bench(start: Time) -> Bench {
  yesterday = start - 24 * hour
  midnight = start + 13 * hour + 30 * minute
  var bench = Bench()
  bench.set_leaving_time(start + 6 * hour, start, midnight)

  kidney = bench.add("K41", "Mouse kidney cortex", examples.standard())
  work(edit bench, kidney, yesterday + 3 * hour, 3)
  work(edit bench, kidney, start - hour + 45, 1)

  nerve = bench.add("N17", "Rat sciatic nerve", examples.standard())
  work(edit bench, nerve, yesterday - hour, 9)
  work(edit bench, nerve, start - 6 * minute, 1)

  leaf = bench.add("L08", "Arabidopsis leaf", examples.acrylic())
  work(edit bench, leaf, start - 27 * minute, 1)

  heart = bench.add("H23", "Zebrafish heart", examples.standard())
  work(edit bench, heart, start - 10 * minute, 1)
  bench
}

// Makes so many changes in a row, the first of them at `first_at`.
fn work(edit bench: Bench, id: Int, first_at: Time, count: Int) {
  var at = first_at
  for _ in 0..count {
    (label, step) = (bench.batches[id].label, bench.batches[id].changes.size)
    accepted = bench.warnings(id, at, at)
    bench.confirm(id, step, at, Change {
      at,
      operator: "Trainee",
      label_read: label,
      coverage: :covered,
      accepted,
    })

    at = (bench.batches[id].due() else at) + time_taken(step)
  }
}

// Nobody's hands are perfectly regular.
fn time_taken(step: Int) -> Seconds { 25 + step * 17 % 30 }
