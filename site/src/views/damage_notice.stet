import ../saving { Contents, Damage }

import browser
import widgets/dialog

// Says that what's saved can't be read, until she herself has deleted that text.
pub view DamageNotice(contents: Contents) {
  live damage = saving.damage_to(contents)

  if @damage is some(Damage { text, is_set_aside }) {
    <p class="reminder grave" role="alert">
      <span>
        "The saved {contents.name} are damaged or were altered, and can't be shown."
        if is_set_aside { " The page has started afresh without them." }
      </span>
      <button class="small" on.click={Files.download(File([text], "damaged-{contents.name}.txt"))}>
        "Download the damaged {contents.name}"
      </button>
      <button class="small" on.click={ask_to_delete(contents, text)}>
        "Delete the damaged {contents.name}"
      </button>
    </p>
  }
}

action ask_to_delete(contents: Contents, text: Text) {
  skip if running

  if await dialog.confirm(
    "Delete the damaged {contents.name}?",
    detail: "They go from this browser for good. Download them first, since they may be repairable.",
    accept: "Delete them",
    is_destructive: true,
  ) {
    saving.delete_damaged(contents, text)
  }
}
