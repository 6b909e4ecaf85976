import ../library
import ../rules/draft { Draft }
import ../rules/protocol { Protocol }
import ../rules/times
import ./protocol_editor { ProtocolEditor }

import icons { Icon }
import widgets/dialog

pub view ProtocolsScreen(edit unsaved: Draft?) {
  if @unsaved is some(open) {
    <ProtocolEditor working={edit open} on.close={@unsaved = none}/>
  } else {
    <header class="section-head">
      <h2>"Protocols"</h2>
      <div class="row">
        if not library.missing_examples.is_empty() {
          <button class="ghost" on.click={library.restore_examples()}>
            "Restore missing examples"
          </button>
        }
        <button on.click={@unsaved = Draft.blank()}><Icon name={icons.plus}/>"New protocol"</button>
      </div>
    </header>
    <p class="caveat">
      <b>"The examples are illustrative, and haven't been validated."</b>
      " Check every fluid, time and overnight stop against your laboratory's procedure and safety "
      "rules before you use one on real tissue. Practice and the real bench share these protocols."
    </p>
    if library.protocols.is_empty() { <p class="empty">"There are no protocols."</p> }
    <div class="protocols">
      for one in library.protocols key one.name {
        <ProtocolCard shown={one} on.draft={@unsaved = value}/>
      }
    </div>
  }
}

view ProtocolCard(shown: Protocol, on.draft: Draft) {
  <article class="panel protocol" aria-label={shown.name}>
    <h3>{shown.name}</h3>
    if shown.is_illustrative() {
      <p class="badge warning">"Illustrative"</p>
    } else {
      <p class="badge success">"Checked against {shown.reference}"</p>
    }
    <p class="muted totals">
      "{times.rough(shown.total_time())} in all."
      <br/>
      "The longest stretch without a stop is {times.rough(shown.longest_stretch())}."
    </p>
    <div class="row">
      <button aria-label="Edit {shown.name}" on.click={on.draft(Draft.editing(shown))}>
        "Edit"
      </button>
      <button
        class="ghost"
        aria-label="Copy {shown.name}"
        on.click={on.draft(Draft.copying(shown))}
      >
        "Copy"
      </button>
      <button class="ghost" aria-label="Delete {shown.name}" on.click={ask_to_delete(shown.name)}>
        "Delete"
      </button>
    </div>
    <ol>
      for index, step in shown.steps key index {
        <li class="stage-{step.stage.name}" class.overnight={step.is_safe_overnight}>
          <span>{step.fluid}</span>
          if step.is_safe_overnight {
            <small>
              <Icon name={icons.moon}/>
              if step.longest_hours is some(hours) { "up to {hours} h" } else { "overnight stop" }
            </small>
          }
          <span class="length">{times.exact(step.duration())}</span>
        </li>
      }
    </ol>
  </article>
}

action ask_to_delete(name: Text) {
  skip if running

  detail = "Batches that follow it keep their own copy."
  if await dialog.confirm(
    "Delete {name}?",
    detail: detail,
    accept: "Delete the protocol",
    is_destructive: true,
  ) {
    library.remove(name)
  }
}
