// All that the page keeps of her work: the real bench, the protocols and Practice. They're saved
// apart, but share the browser's room, so an entry in any of them also saves what the others had no
// room for.
import ./rules/bench { Bench }
import ./rules/examples
import ./rules/leaving
import ./rules/practice_clock { PracticeClock }
import ./rules/practice_day { Practice }
import ./rules/protocol { Protocol }
import ./rules/times

import json { Json }
import storage

const bench_key = "bench"
const protocols_key = "protocols"

// The two things that are reported if they're damaged. Practice just starts over.
pub table Contents | key: Str {
  batches          | bench_key
  protocols        | protocols_key
}

// Saved text that can't be read. Once it has been set aside, the page has started afresh.
pub data Damage { text: Text, is_set_aside: Bool }

var first_practice = new_practice()

live bench_slot = storage.slot(bench_key, Bench(), area: :unsent, shows_notice: false)

live protocols_slot =
  storage.slot(protocols_key, examples.all(), area: :unsent, shows_notice: false)

live practice_slot = storage.slot("practice", @first_practice)

live bench_recovery = recovery(bench_key, @bench_slot)
live protocols_recovery = recovery(protocols_key, @protocols_slot)

pub live real_bench: Bench = @bench_slot.value
pub live protocols: List<Protocol> = @protocols_slot.value
pub live practice: Practice = @practice_slot.value

pub live are_protocols_unsaved = @protocols_slot.has_failed
pub live is_work_unsaved = @bench_slot.has_failed or @are_protocols_unsaved

// Until it's saved, a reload would start the practice morning again.
task keep_first_practice {
  if @practice_slot.found is none { @practice_slot.set(@first_practice) }
}

pub fn change_real_bench<E>(edit_bench: pure fn(edit Bench) fails E) fails E {
  @bench_slot.change(saved => edit_bench(edit saved))
  catch_up()
}

pub fn change_practice_bench<E>(edit_bench: pure fn(edit Bench) fails E) fails E {
  @practice_slot.change(saved => edit_bench(edit saved.bench))
  catch_up()
}

pub fn change_protocols<R: Owned, E>(edit_all: pure fn(edit List<Protocol>) -> R fails E) -> R
    fails E {
  answer = @protocols_slot.change(saved => edit_all(edit saved))
  catch_up()
  answer
}

// This isn't an entry of hers, so it saves nothing else.
pub fn change_practice_clock(adjusted: pure fn(PracticeClock) -> PracticeClock) {
  @practice_slot.change(saved => saved.clock = adjusted(saved.clock))
}

pub fn restart_practice() {
  @practice_slot.set(new_practice())
  catch_up()
}

pub fn damage_to(contents: Contents) -> Damage? {
  match contents {
    :batches => @bench_recovery.damage
    :protocols => @protocols_recovery.damage
  }
}

// It goes by the text, which another tab may have set aside and replaced while she was being asked.
pub fn delete_damaged(contents: Contents, text: Str) {
  for key in Storage.keys(:unsent) {
    if key.starts_with(contents.key) and Storage.get(:unsent, key) == text {
      _ = Storage.set(:unsent, key, none)
    }
  }

  catch_up()
}

// Saves whatever there was no room for, unless another tab has saved its own meanwhile.
fn catch_up() {
  @bench_recovery.save_again()
  if @practice_slot.has_failed {
    @practice_slot.change(_ => {})
  }

  @protocols_recovery.save_again()
}

// Looks after the slot with this key, when its text is damaged or there was no room to save it.
helper recovery<T: Json + Copy + Owned>(key: Str, slot: storage.slot<T>) {
  live stored = storage.slot(key, "", from_text: as_stored, to_text: to_store, area: :unsent)

  // A save that has room moves damaged text here, where it stays until she deletes it.
  live set_aside =
    storage.slot("{key}.unread", "", from_text: as_stored, to_text: to_store, area: :unsent)

  // While there's unsaved work, `is_unreadable` stays true even if another tab replaces the text.
  live is_in_place = slot.is_unreadable and @stored.found is some(text) and not can_read(text)
  live damaged_text = if @is_in_place { @stored.found } else { @set_aside.found }

  pub live damage: Damage? =
    @damaged_text.map(text => Damage { text, is_set_aside: not @is_in_place })

  // An empty `change` won't overwrite another tab's save, but it takes the deletion of damaged text
  // for one, and puts that text back. `set` overwrites anything, once it has set the damage aside.
  pub fn save_again() {
    if not slot.has_failed { return }
    if not slot.is_unreadable {
      slot.change(_ => {})
    } else if not has_sound_copy() {
      slot.set(slot.value)
    }
  }

  // After damage, a saved text that can be read means that another tab has saved.
  fn has_sound_copy() -> Bool { Storage.get(:unsent, key) is some(text) and can_read(text) }

  fn can_read(text: Str) -> Bool { json.try_decode<T>(text) is not none }
}

fn as_stored(text: Str) -> Text? { Text(text) }

fn to_store(text: Text) -> Text { text }

fn new_practice() -> Practice {
  moment = Clock.now()
  start = times.on_day(moment.seconds(), times.o_clock(10, minutes: 30))
  Practice(start, times.on_day(start, leaving.usual_arrival, days_later: 1), moment.ms())
}
