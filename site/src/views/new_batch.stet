import ../entries
import ../library
import ../rules/times
import ../rules/typed { unless_blank }
import ../rules/wording
import ../state
import ./label_field { LabelField, await_next_scan }
import ./route { Route }
import ./scanner
import ./unsaved_work { UnsavedWork }

import widgets/dialog

pub view NewBatchDialog(on.close) {
  var label = ""
  var specimen = ""
  var protocol_name = library.protocols.first()?.name else ""
  var problem = ""

  live chosen = library.protocols.first_where(one => one.name == @protocol_name)

  fn add() {
    protocol = @chosen else {
      @problem = "Choose a protocol. You can write one under Protocols."
      await_next_scan()
      return
    }

    (on_vial, tissue) = (Text(@label.trim()), unless_blank(@specimen))
    entries.update(bench => _ = bench.add(on_vial, tissue, protocol)) catch refusal {
      @problem = wording.of_refusal(refusal)
      await_next_scan()
      return
    }

    on.close()
  }

  <dialog.AlertDialog
    aria-label="Add a batch"
    on.close={on.close()}
    on.keydown={scanner.ignore_scans(event)}
  >
    <UnsavedWork/>
    <form on.submit={add()} on.input={@problem = ""}>
      <h2>"Add a batch"</h2>
      <label>
        "Vial label"
        <LabelField label={edit @label}/>
      </label>
      <label>"Specimen" <input autocomplete="off" value={edit @specimen}/></label>
      <label>
        "Protocol"
        <select value={edit @protocol_name}>
          for one in library.protocols key one.name {
            <option value={one.name}>
              "{one.name}{if one.is_illustrative() { " (illustrative)" } else { "" }}"
            </option>
          }
        </select>
      </label>
      if @chosen is some(protocol) {
        <Route steps={protocol.steps} made={protocol.steps.size + 1} tonight={0}/>
        <p class="muted">
          "{protocol.steps.size.with_noun("bath", "baths")} over {times.rough(protocol.total_time())}. "
          "No timer starts until you confirm that the tissue is in {protocol.steps[0].fluid}."
        </p>
      }
      if @problem != "" { <p class="problem" role="alert">{@problem}</p> }
      <footer>
        <button type="button" on.click={on.close()}>"Cancel"</button>
        <button class="primary">"Put it on the bench"</button>
      </footer>
    </form>
  </dialog.AlertDialog>
}
