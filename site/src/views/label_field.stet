// The field that a vial's label is typed or scanned into. Only one is ever open.
import browser

const field_id = "label-field"

// Whether the field has a label that wasn't taken, and that she hasn't altered since.
var is_held = false

pub view LabelField(edit label: Text, ...input) {
  // Coming back to the field isn't moving the cursor in it.
  <input
    id={field_id}
    class="vial-label"
    autofocus
    autocomplete="off"
    spellcheck="false"
    value={edit @label}
    on.input={@is_held = false}
    on.focus={if @is_held { field().select() }}
    ...
  />
}

// Call this whenever a label isn't taken. It stays in sight, selected, so that a scan replaces it.
pub fn await_next_scan() {
  @is_held = true
  field().focus()
  field().select()
}

fn field() -> HTMLInputElement {
  document.get_element_by_id(field_id)?.as<HTMLInputElement>() else panic("a label field is open")
}
