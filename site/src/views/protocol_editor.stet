import ../library
import ../rules/draft { Draft, Row }
import ../rules/protocol { Stage }
import ../saving
import ./entry_form { EntryForm }

import icons { Icon }
import extra/sortable { Sortable }
import widgets/toasts

pub view ProtocolEditor(edit working: Draft, on.close) {
  fn save() {
    was_cleared = library.save(@working)
    if not saving.are_protocols_unsaved { toasts.show("The protocol is saved.", kind: :success) }
    if was_cleared {
      toasts.show(why_cleared(@working.reference), kind: :warning, duration: 20s)
    }

    on.close()
  }

  fn add_bath() {
    @working.add_row()
    Window.focus_match(".fluid input", @working.rows.size - 1)
  }

  <EntryForm
    class="panel editor"
    send={save}
    accept="Save protocol"
    decline="Discard changes"
    on.cancel={on.close()}
  >
    <header class="section-head">
      <h2>
        if @working.replaces is none { "New protocol" } else { "Edit protocol" }
      </h2>
      <small class="muted">
        "Batches that are already on the bench keep the version that they were added with."
      </small>
    </header>
    <div class="columns">
      <label>"Name" <input autofocus autocomplete="off" value={edit @working.name}/></label>
      <label>
        "Checked against"
        <input class="reference" autocomplete="off" value={edit @working.reference}/>
        <small>
          "Your laboratory's procedure. While this is blank, the protocol is marked illustrative."
        </small>
      </label>
    </div>
    <Sortable
      class="baths"
      items={@working.rows}
      id={row => row.id}
      name={row => row.fluid}
      label="Baths"
      by_handle_only
      on.move={value.apply(edit @working.rows, row => row.id)}
    >
      view row(shown) {
        if @working.rows.find_where(other => other.id == shown.id) is some(index) {
          <BathFields
            bath={edit @working.rows[index]}
            number={index + 1}
            on.remove={@working.rows.retain(other => other.id != shown.id)}
          />
        }
      }
    </Sortable>
    view more_buttons() {
      <button type="button" class="add" on.click={add_bath()}>
        <Icon name={icons.plus}/>"Add a bath"
      </button>
    }
  </EntryForm>
}

fn why_cleared(procedure: Str) -> Text {
  "“Checked against” has been cleared, because the baths are no longer those checked against "
    + "{procedure.trim()}. The protocol is illustrative until you name a procedure again."
}

view BathFields(edit bath: Row, number: Int, on.remove) {
  <div
    class="bath stage-{@bath.stage.name}"
    class.overnight={@bath.is_safe_overnight}
    role="group"
    aria-label="Bath {number}"
  >
    <label class="fluid">
      "Fluid {number}" <input autocomplete="off" value={edit @bath.fluid}/>
    </label>
    <label class="kind">
      "Stage"
      <select value={edit @bath.stage}>
        for stage in Stage.all { <option value={stage.name}>{stage.title}</option> }
      </select>
    </label>
    <label class="minutes">"Minutes" <input inputmode="numeric" value={edit @bath.minutes}/></label>
    <label class="hands">
      "Hands-on min"
      <input
        inputmode="numeric"
        data-tip="The minutes that the change into this bath takes you"
        value={edit @bath.hands_minutes}
      />
    </label>
    <label class="remark">"Note" <input autocomplete="off" value={edit @bath.note}/></label>
    <label class="night">
      <input type="checkbox" checked={edit @bath.is_safe_overnight}/>"Safe overnight"
    </label>
    <label class="longest">
      "Longest stay, h"
      <input
        inputmode="numeric"
        placeholder={if @bath.is_safe_overnight { "No limit" } else { "" }}
        disabled={not @bath.is_safe_overnight}
        value={edit @bath.longest_hours}
      />
    </label>
    <button
      type="button"
      class="ghost icon"
      aria-label="Remove bath {number}"
      on.click={on.remove()}
    >
      <Icon name={icons.x}/>
    </button>
  </div>
}
