// All that the page does about barcode scanners. One is a keyboard, which types a label and Enter
// wherever the focus is, so its spaces, tabs and Enter mustn't be taken for hers.
//
// A label is read by a LabelField, in a LabelForm, in a LabelDialog, which an OpenerButton or an
// OpenerMenu leads to. If the dialog goes on to another form, as a change does, that one needs a
// FocusRest, and `ignore_enter` on each one-line field.
import ../rules/batch { Refusal }
import ./entry_form { EntryForm, Problem }

import browser
import widgets/dialog
import widgets/menus

// A scanner's keys come much closer together. After this long, a stray key of hers is forgotten.
const longest_gap_ms = 1000.0

// Only one label field is ever open.
const field_id = "label-field"
const hint_id = "label-hint"

// When the last character came, unless an Enter has ended its scan.
var scanned_at: F64? = none

// Whether the field has a label that wasn't taken, and that she hasn't altered since.
var is_held = false

// The focus comes back here when the dialog closes. If a second scan could press it, the rest of
// that scan would be typed into the dialog as a label.
pub view OpenerButton(children: view(), ...button) {
  <button on.keydown={ignore_scans(event)} ...>children()</button>
}

pub view OpenerMenu(label: view(), children: view(), ...menus.Menu) {
  <menus.Menu label={label} on.keydown={ignore_scans(event)} ...>children()</menus.Menu>
}

// No scan works a tick, an answer or a button in this dialog.
pub view LabelDialog(on.close, children: view(), ...dialog) {
  <dialog.AlertDialog on.close={on.close()} on.keydown={ignore_scans(event)} ...>
    children()
  </dialog.AlertDialog>
}

// An EntryForm that's ready for the next scan after any refusal. That scan replaces the label,
// unless the label `has_passed` and only something else is owed. Then the focus goes to the
// LabelHint, where the scan does nothing.
pub view LabelForm(
  send: later nonblocking fn() fails Problem | Refusal,
  accept: Str,
  decline: Str = "Cancel",
  has_passed: Bool = false,
  on.cancel,
  on.refuse,
  children: view(),
) {
  fn await_next_scan() {
    if has_passed { Window.focus(hint_id) } else { hold_label() }
    on.refuse()
  }

  <EntryForm
    send={send}
    accept={accept}
    decline={decline}
    on.cancel={on.cancel()}
    on.refuse={await_next_scan()}
  >
    children()
  </EntryForm>
}

pub view LabelField(edit label: Text, ...input) {
  // Coming back to the field isn't moving the cursor in it.
  <input
    id={field_id}
    class="vial-label"
    autofocus
    autocomplete="off"
    spellcheck="false"
    value={edit @label}
    on.input={@is_held = false}
    on.focus={if @is_held { field().select() }}
    ...
  />
}

// This goes just after the field, so that Tab goes on from it as it would from there.
pub view LabelHint(children: view()) { <small id={hint_id} tabindex="-1">children()</small> }

// Takes the focus once the label's form has gone, so that a further scan lands where it can do
// nothing.
pub view FocusRest(children: view(), ...div) {<div tabindex="-1" autofocus ...>children()</div>}

// An Enter in a text field may be a scanner's, so this keeps it from sending the form.
pub fn ignore_enter(pressed: KeyEvent) {
  if pressed.key == "Enter" { pressed.prevent_default() }
}

// Stops a scan from working any control. In a text field it can't be told from her typing.
fn ignore_scans(pressed: KeyEvent) {
  if pressed.in_text_field { return }
  is_under_way = @scanned_at is some(at) and pressed.time_stamp - at < longest_gap_ms
  if pressed.key is " " | "Tab" | "Enter" {
    if is_under_way { pressed.prevent_default() }
    if pressed.key == "Enter" { @scanned_at = none }
  } else if pressed.key.char_count() == 1 {
    @scanned_at = pressed.time_stamp
  }
}

// The label stays in sight, selected, so that a scan replaces it.
fn hold_label() {
  @is_held = true
  field().focus()
  field().select()
}

fn field() -> HTMLInputElement {
  document.get_element_by_id(field_id)?.as<HTMLInputElement>() else panic("a label field is open")
}
