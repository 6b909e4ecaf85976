import browser
import storage
import widgets/dialog

// Says that what's saved under `slot` can't be read. The next save moves that text to another key
// and starts afresh, so the notice stays until she herself has deleted it from there.
pub view DamageNotice(slot: Str, contents: Str, is_unreadable: Bool) {
  live set_aside =
    storage.slot(aside_key(slot), "", from_text: as_stored, to_text: to_store, area: :unsent)

  fn download() {
    text =
      Storage.get(:unsent, if is_unreadable { Text(slot) } else { aside_key(slot) }) else return
    Files.download(File([text], "damaged-{contents}.txt"))
  }

  if is_unreadable or @set_aside.found is not none {
    <p class="reminder grave" role="alert">
      <span>
        "The saved {contents} are damaged or were altered, and can't be shown."
        if not is_unreadable { " The page has started afresh without them." }
      </span>
      <button class="small" on.click={download()}>"Download the damaged {contents}"</button>
      if not is_unreadable {
        <button class="small" on.click={ask_to_delete(slot, contents)}>
          "Delete the damaged {contents}"
        </button>
      }
    </p>
  }
}

action ask_to_delete(slot: Text, contents: Text) {
  skip if running

  if await dialog.confirm(
    "Delete the damaged {contents}?",
    detail: "They go from this browser for good. Download them first, since they may be repairable.",
    accept: "Delete them",
    is_destructive: true,
  ) {
    _ = Storage.set(:unsent, aside_key(slot), none)
  }
}

fn aside_key(slot: Str) -> Text { "{slot}.unread" }

fn as_stored(text: Str) -> Text? { Text(text) }

fn to_store(text: Text) -> Text { text }
