// Batches and protocols are saved apart, but share the browser's room.
import ./library
import ./rules/bench { Bench }
import ./rules/protocol { Protocol }
import ./state

import json

pub table Contents | key: Str {
  batches          | "bench"
  protocols        | "protocols"
}

pub fn Contents.can_read(self, text: Str) -> Bool {
  match self {
    :batches => json.try_decode<Bench>(text) is not none
    :protocols => json.try_decode<List<Protocol>>(text) is not none
  }
}

// Whether what's saved at this moment can be read. After damage, that means another tab has saved.
pub fn has_sound_copy(contents: Contents) -> Bool {
  Storage.get(:unsent, contents.key) is some(text) and contents.can_read(text)
}

// Saves whatever there was no room for, unless another tab has saved its own meanwhile. Every entry
// and every deletion ends with this.
pub fn catch_up() {
  state.save_again()
  library.save_again()
}

// It goes by the text, which another tab may have set aside and replaced while she was being asked.
pub fn delete_damaged(contents: Contents, text: Str) {
  for key in Storage.keys(:unsent) {
    if key.starts_with(contents.key) and Storage.get(:unsent, key) == text {
      _ = Storage.set(:unsent, key, none)
    }
  }

  catch_up()
}
