// Asks for the label that's now on a batch's vial.
import ../entries
import ../rules/wording
import ../state
import ./label_field { LabelField, await_next_scan }
import ./scanner
import ./unsaved_work { UnsavedWork }

import widgets/dialog
import widgets/toasts

pub view RelabelDialog(id: Int, label: Str, on.close) {
  var new_label = ""

  // No name is offered, or a scanner's Enter would record it before she could correct it.
  var operator = ""
  var problem = ""

  fn relabel() {
    (batch_id, at) = (id, state.exact_now())
    (on_vial, name) = (Text(@new_label.trim()), Text(@operator.trim()))
    entries.update(bench => bench.relabel(batch_id, on_vial, name, at)) catch refusal {
      @problem = wording.of_refusal(refusal)
      await_next_scan()
      return
    }

    toasts.show("{label} is now {on_vial}.", kind: :success)
    on.close()
  }

  <dialog.AlertDialog
    aria-label="Relabel {label}"
    on.close={on.close()}
    on.keydown={scanner.ignore_scans(event)}
  >
    <UnsavedWork/>
    <form on.submit={relabel()} on.input={@problem = ""}>
      <h2>"Relabel {label}"</h2>
      <p class="muted">
        "Both labels go on the run record. From now on, the label check takes only the new one."
      </p>
      <label>
        "New label"
        <LabelField label={edit @new_label}/>
      </label>
      <label>"Relabelled by" <input autocomplete="off" value={edit @operator}/></label>
      if @problem != "" { <p class="problem" role="alert">{@problem}</p> }
      <footer>
        <button type="button" on.click={on.close()}>"Cancel"</button>
        <button class="primary">"Relabel the vial"</button>
      </footer>
    </form>
  </dialog.AlertDialog>
}
