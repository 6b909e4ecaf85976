// Asks for the words of a note or a withdrawal, and puts them on a batch's record.
import ../entries
import ../rules/batch { Remark }
import ../state
import ./entry_form { EntryForm }
import ./unsaved_work { UnsavedWork }

import widgets/dialog
import widgets/toasts

pub table Purpose | title: Str      | field: Str                   | button: Str {
  note            | "Add a note to" | "Note"                       | "Add to the record"
  withdrawal      | "Withdraw"      | "Reason for ending this run" | "Withdraw the batch"
}

pub view RemarkDialog(id: Int, label: Str, purpose: Purpose, on.close) {
  var text = ""
  var operator = state.current.last_operator()

  fn record() {
    remark = Remark { at: state.exact_now(), operator: @operator.trim(), text: @text.trim() }
    save(id, purpose, remark)
    toasts.show("That's on the record of {label}.", kind: :success)
    on.close()
  }

  <dialog.AlertDialog aria-label="{purpose.title} {label}" on.close={on.close()}>
    <UnsavedWork/>
    <EntryForm
      send={record}
      accept={purpose.button}
      is_destructive={purpose is :withdrawal}
      on.cancel={on.close()}
    >
      <h2>"{purpose.title} {label}"</h2>
      <p class="muted">"This goes on the run record, and can't be edited or undone."</p>
      <label>{purpose.field} <textarea autofocus value={edit @text}></textarea></label>
      <label>"Written by" <input autocomplete="off" value={edit @operator}/></label>
    </EntryForm>
  </dialog.AlertDialog>
}

fn save(id: Int, purpose: Purpose, remark: Remark) {
  match purpose {
    :note => entries.update(bench => bench.add_note(id, remark))
    :withdrawal => entries.update(bench => bench.withdraw(id, remark))
  }
}
