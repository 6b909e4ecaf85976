import ../saving { Contents }

import browser
import storage
import widgets/dialog

// Says that what's saved can't be read. A save that has room moves that text to another key and
// starts afresh, so the notice stays until she herself has deleted it from one key or the other.
pub view DamageNotice(contents: Contents, is_unreadable: Bool) {
  live stored =
    storage.slot(contents.key, "", from_text: as_stored, to_text: to_store, area: :unsent)
  live set_aside = storage.slot(
    "{contents.key}.unread",
    "",
    from_text: as_stored,
    to_text: to_store,
    area: :unsent,
  )

  // While there's unsaved work, `is_unreadable` stays true even if another tab replaces the text.
  live is_in_place = is_unreadable and @stored.found is some(text) and not contents.can_read(text)
  live damaged = if @is_in_place { @stored.found } else { @set_aside.found }

  if @damaged is some(text) {
    <p class="reminder grave" role="alert">
      <span>
        "The saved {contents.name} are damaged or were altered, and can't be shown."
        if not @is_in_place { " The page has started afresh without them." }
      </span>
      <button class="small" on.click={Files.download(File([text], "damaged-{contents.name}.txt"))}>
        "Download the damaged {contents.name}"
      </button>
      <button class="small" on.click={ask_to_delete(contents, text)}>
        "Delete the damaged {contents.name}"
      </button>
    </p>
  }
}

action ask_to_delete(contents: Contents, text: Text) {
  skip if running

  if await dialog.confirm(
    "Delete the damaged {contents.name}?",
    detail: "They go from this browser for good. Download them first, since they may be repairable.",
    accept: "Delete them",
    is_destructive: true,
  ) {
    saving.delete_damaged(contents, text)
  }
}

fn as_stored(text: Str) -> Text? { Text(text) }

fn to_store(text: Text) -> Text { text }
