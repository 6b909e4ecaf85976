// The protocols that a new batch can follow, in practice and on the real bench alike.
import ./rules/draft { Draft }
import ./rules/examples
import ./rules/protocol { Protocol }
import ./saving

import storage
import unicode

live saved = storage.slot("protocols", examples.all(), area: :unsent, shows_notice: false)

pub live protocols: List<Protocol> = @saved.value
pub live is_unsaved = @saved.has_failed
pub live is_unreadable = @saved.is_unreadable
pub live missing_examples = missing_from(@protocols)

// Returns whether it cleared the procedure that the protocol was checked against.
pub fn save(finished: Draft) -> Bool { update(all => finished.save_to(edit all)) }

pub fn remove(name: Str) { update(all => all.retain(one => one.name != name)) }

pub fn restore_examples() { update(all => all.append(missing_from(all))) }

fn update<R: Owned, E>(edit_all: pure fn(edit List<Protocol>) -> R fails E) -> R fails E {
  answer = @saved.change(all => edit_all(edit all))
  saving.catch_up()
  answer
}

// This works as `state.save_again` does.
pub fn save_again() {
  if @is_unsaved and not @is_unreadable {
    @saved.change(_ => {})
  } else if @is_unsaved and not saving.has_sound_copy(:protocols) {
    @saved.set(@protocols)
  }
}

fn missing_from(all: [Protocol]) -> List<Protocol> {
  examples.all().filter(example => not has_name(all, example.name))
}

fn has_name(all: [Protocol], name: Str) -> Bool {
  all.any(one => unicode.name_key(one.name) == unicode.name_key(name))
}
