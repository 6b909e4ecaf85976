import ../entries
import ../library
import ../rules/times
import ../rules/typed { unless_blank }
import ../state
import ./entry_form { Problem }
import ./route { Route }
import ./scanning { LabelDialog, LabelField, LabelForm }
import ./unsaved_work { UnsavedWork }

pub view NewBatchDialog(on.close) {
  var label = ""
  var specimen = ""
  var protocol_name = library.protocols.first()?.name else ""

  live chosen = library.protocols.first_where(one => one.name == @protocol_name)

  fn add() {
    protocol = @chosen
      else fail Problem { message: "Choose a protocol. You can write one under Protocols." }

    (on_vial, tissue) = (Text(@label.trim()), unless_blank(@specimen))
    entries.update(bench => _ = bench.add(on_vial, tissue, protocol))
    on.close()
  }

  <LabelDialog aria-label="Add a batch" on.close={on.close()}>
    <UnsavedWork/>
    <LabelForm send={add} accept="Put it on the bench" on.cancel={on.close()}>
      <h2>"Add a batch"</h2>
      <label>
        "Vial label"
        <LabelField label={edit @label}/>
      </label>
      <label>"Specimen" <input autocomplete="off" value={edit @specimen}/></label>
      <label>
        "Protocol"
        <select value={edit @protocol_name}>
          for one in library.protocols key one.name {
            <option value={one.name}>
              "{one.name}{if one.is_illustrative() { " (illustrative)" } else { "" }}"
            </option>
          }
        </select>
      </label>
      if @chosen is some(protocol) {
        <Route steps={protocol.steps} made={protocol.steps.size + 1} tonight={0}/>
        <p class="muted">
          "{protocol.steps.size.with_noun("bath", "baths")} over {times.rough(protocol.total_time())}. "
          "No timer starts until you confirm that the tissue is in {protocol.steps[0].fluid}."
        </p>
      }
    </LabelForm>
  </LabelDialog>
}
