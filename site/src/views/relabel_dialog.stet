// Asks for the label that's now on a batch's vial.
import ../entries
import ../state
import ./scanning { LabelDialog, LabelField, LabelForm }
import ./unsaved_work { UnsavedWork }

import widgets/toasts

pub view RelabelDialog(id: Int, label: Str, on.close) {
  var new_label = ""

  // No name is offered, or a scanner's Enter would record it before she could correct it.
  var operator = ""

  fn relabel() {
    (batch_id, at) = (id, state.exact_now())
    (on_vial, name) = (Text(@new_label.trim()), Text(@operator.trim()))
    entries.update(bench => bench.relabel(batch_id, on_vial, name, at))
    toasts.show("{label} is now {on_vial}.", kind: :success)
    on.close()
  }

  <LabelDialog aria-label="Relabel {label}" on.close={on.close()}>
    <UnsavedWork/>
    <LabelForm send={relabel} accept="Relabel the vial" on.cancel={on.close()}>
      <h2>"Relabel {label}"</h2>
      <p class="muted">
        "Both labels go on the run record. From now on, the label check takes only the new one."
      </p>
      <label>
        "New label"
        <LabelField label={edit @new_label}/>
      </label>
      <label>"Relabelled by" <input autocomplete="off" value={edit @operator}/></label>
    </LabelForm>
  </LabelDialog>
}
