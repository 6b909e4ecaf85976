// The protocols that a new batch can follow, in practice and on the real bench alike.
import ./rules/draft { Draft }
import ./rules/examples
import ./rules/protocol { Protocol }
import ./saving

import unicode

pub live protocols: List<Protocol> = saving.protocols
pub live missing_examples = missing_from(@protocols)

// Returns whether it cleared the procedure that the protocol was checked against.
pub fn save(finished: Draft) -> Bool { saving.change_protocols(all => finished.save_to(edit all)) }

pub fn remove(name: Str) {
  saving.change_protocols(all => all.retain(one => one.name != name))
}

pub fn restore_examples() {
  saving.change_protocols(all => all.append(missing_from(all)))
}

fn missing_from(all: [Protocol]) -> List<Protocol> {
  examples.all().filter(example => not has_name(all, example.name))
}

fn has_name(all: [Protocol], name: Str) -> Bool {
  all.any(one => unicode.name_key(one.name) == unicode.name_key(name))
}
