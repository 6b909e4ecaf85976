// Guides one fluid change. The checks come first, while she can still put the vial down, and the
// confirmation comes once the new fluid is in.
import ../entries
import ../rules/batch { Batch, Change, Coverage }
import ../rules/times
import ../rules/typed { is_same_label, is_written }
import ../state { Changing }
import ./change_checks { Checked, Checks, WarningList }
import ./entry_form { EntryForm, Problem }
import ./overstay { PresentOverstay }
import ./scanning { FocusRest, LabelDialog }
import ./unsaved_work { UnsavedWork }
import ./vial { Vial }

import icons { Icon }
import widgets/toasts

pub view ChangeDialog(changing: Changing) {
  var checks: Checked? = none

  fn cancel() {
    if @checks is not none { toasts.show("Cancelled. Nothing was added to the record.") }
    entries.end_change()
  }

  <LabelDialog class="change" aria-label="Fluid change" on.close={cancel()}>
    if state.current.batches.get(changing.id) is some(batch)
        and batch.is_open()
        and batch.changes.size == changing.step {
      is_checked = @checks is some(made) and is_same_label(made.label_read, batch.label)
      <UnsavedWork/>
      <Heading
        batch={batch}
        part={if is_checked { "2 of 2 · Change and confirm" } else { "1 of 2 · Check" }}
      />
      <PresentOverstay id={changing.id}/>
      if is_checked and @checks is some(passed) {
        <Confirmation changing={changing} batch={batch} checks={passed} on.cancel={cancel()}/>
      } else {
        if @checks is not none {
          <p role="alert">
            "This vial has just been relabelled in another tab, so check it again."
          </p>
        }
        <Checks id={changing.id} batch={batch} on.pass={@checks = value} on.cancel={cancel()}/>
      }
    } else {
      <p role="alert">"This batch has just been dealt with in another tab."</p>
      <button on.click={entries.end_change()}>"Close"</button>
    }
  </LabelDialog>
}

view Heading(batch: Batch, part: Str) {
  <header class="heading">
    <Vial batch={batch}/>
    <div>
      <p class="eyebrow">{part}</p>
      <h2><span class="vial-label">{batch.label}</span> " {batch.specimen}"</h2>
      <p class="fluids">
        if batch.bath() is some(bath) { "{bath.fluid} → " }
        <b>{batch.place_name(batch.changes.size)}</b>
        if batch.next_bath() is some(bath) { " for {times.exact(bath.duration())}" }
      </p>
    </div>
  </header>
}

view Confirmation(changing: Changing, batch: Batch, checks: Checked, on.cancel) {
  var stayed_covered: Bool? = none
  var account = ""
  var operator = state.current.last_operator()
  var accepted = checks.accepted

  live verb = if batch.next_bath() is none { "close the run" } else { "start the timer" }

  fn confirm() {
    is_covered = @stayed_covered
      else fail Problem { message: "Say whether the tissue stayed covered." }

    (id, step, began, news) = (changing.id, changing.step, checks.began, news_of(batch))
    change = Change {
      at: state.exact_now(),
      operator: @operator.trim(),
      label_read: checks.label_read,
      coverage: if is_covered { Coverage.covered } else { :exposed(@account.trim()) },
      early_reason: checks.early_reason,
      accepted: @accepted,
    }

    back_at = state.back_at
    entries.update(bench => bench.confirm(id, step, began, change, back_at))
    toasts.show(news, kind: :success)
    entries.end_change()
  }

  <EntryForm send={confirm} accept="Confirm and {@verb}" on.cancel={on.cancel()}>
    <Instructions batch={batch}/>
    <fieldset>
      <legend>"Did the tissue stay covered?"</legend>
      <div class="answers">
        <label class="answer">
          <input
            type="radio"
            name="covered"
            checked={@stayed_covered == true}
            on.change={@stayed_covered = true}
          />
          "Yes, throughout"
        </label>
        <label class="answer">
          <input
            type="radio"
            name="covered"
            checked={@stayed_covered == false}
            on.change={@stayed_covered = false}
          />
          "No, it was exposed"
        </label>
      </div>
    </fieldset>
    if @stayed_covered == false {
      <label>"What happened" <textarea value={edit @account}></textarea></label>
    }
    <WarningList
      warnings={state.current.warnings(changing.id, checks.began, state.now, state.back_at)}
      accepted={edit @accepted}
    />
    <label>
      "Done by"
      <input autocomplete="off" value={edit @operator} on.keydown={scanning.ignore_enter(event)}/>
    </label>
  </EntryForm>
}

view Instructions(batch: Batch) {
  <FocusRest class="instructions">
    match batch.next_bath() {
      none => <p>"Take the batch out, and store it with its label."</p>
      some(next) => {
        if batch.bath() is some(bath) and next.stage != :curing {
          <p>
            "Draw off the {bath.fluid}, leaving enough to cover the tissue. Add "
            <b>{next.fluid}</b>
            " at once."
          </p>
        } else {
          <p>"Move the tissue into " <b>{next.fluid}</b> ", without letting it dry."</p>
        }
        if is_written(next.note) { <p class="note"><Icon name={icons.info}/>{next.note}</p> }
      }
    }
  </FocusRest>
}

fn news_of(batch: Batch) -> Text {
  next = batch.next_bath() else return "{batch.label} is finished. Its record is under Run records."
  "{batch.label} is in {next.fluid}. Its timer has started."
}
