// Asks for the label that's now on a batch's vial.
import ../entries
import ../state
import ./entry_form { EntryForm }
import ./label_field { LabelField, await_next_scan }
import ./scanner
import ./unsaved_work { UnsavedWork }

import widgets/dialog
import widgets/toasts

pub view RelabelDialog(id: Int, label: Str, on.close) {
  var new_label = ""

  // No name is offered, or a scanner's Enter would record it before she could correct it.
  var operator = ""

  fn relabel() {
    (batch_id, at) = (id, state.exact_now())
    (on_vial, name) = (Text(@new_label.trim()), Text(@operator.trim()))
    entries.update(bench => bench.relabel(batch_id, on_vial, name, at))
    toasts.show("{label} is now {on_vial}.", kind: :success)
    on.close()
  }

  <dialog.AlertDialog
    aria-label="Relabel {label}"
    on.close={on.close()}
    on.keydown={scanner.ignore_scans(event)}
  >
    <UnsavedWork/>
    <EntryForm
      send={relabel}
      accept="Relabel the vial"
      on.cancel={on.close()}
      on.refuse={await_next_scan()}
    >
      <h2>"Relabel {label}"</h2>
      <p class="muted">
        "Both labels go on the run record. From now on, the label check takes only the new one."
      </p>
      <label>
        "New label"
        <LabelField label={edit @new_label}/>
      </label>
      <label>"Relabelled by" <input autocomplete="off" value={edit @operator}/></label>
    </EntryForm>
  </dialog.AlertDialog>
}
