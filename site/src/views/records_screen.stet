// The list of runs, and the record of the one that's chosen.
import ../entries
import ../navigation
import ../rules/batch { Batch }
import ../rules/record
import ../rules/times
import ../state
import ./record_sheet { RecordSheet }
import ./remark_dialog { RemarkDialog }

import browser
import fields
import icons { Icon }
import extra/data_table { DataTable, column }
import widgets/dialog

pub data Run {
  id: Int,
  number: Text,
  vial: Text,
  specimen: Text,
  started: Text,
  status: Text,
  deviations: Int,
}

pub Run is fields.Fields

pub view RecordsScreen() {
  if navigation.record_id is some(id) and state.current.batches.get(id) is some(batch) {
    <OpenRecord id={id} batch={batch}/>
  } else {
    <RunList/>
  }
}

view RunList() {
  live columns = [
    column("number", "Run"),
    column("vial", "Vial"),
    column("specimen", "Specimen", cell_class: "wrap"),
    column("started", "Started"),
    column("status", "Status", filter: true),
    column("deviations", "Deviations"),
  ]
  live runs = state.current.batches.map((id, batch) => run_of(id, batch))
  live listing = data_table.table(@runs, run => run.number, @columns, default_sort: "-number")

  <section class="panel runs">
    <header class="section-head"><h2>"Run records"</h2></header>
    <p class="muted">
      "Records are kept in this browser only. Print or download each one when its run is over."
    </p>
    <DataTable table={@listing} label="Runs" empty="Each batch that you add gets a record here.">
      view cell(run, field) {
        if field == "number" {
          <button class="link row-link" on.click={navigation.show_record(run.id)}>
            {run.number}
          </button>
        } else {
          {@listing.cell_text(run, field)}
        }
      }
    </DataTable>
  </section>
}

fn run_of(id: Int, batch: Batch) -> Run {
  Run {
    id,
    number: record.run_number(id, state.is_practice),
    vial: batch.label,
    specimen: batch.specimen,
    started: if batch.changes.first() is some(first) { times.stamp(first.at) } else { "" },
    status: record.status(batch),
    deviations: record.findings(batch).count(finding => finding.kind.is_deviation),
  }
}

view OpenRecord(id: Int, batch: Batch) {
  var is_writing = false

  live number = record.run_number(id, state.is_practice)

  <div class="toolbar">
    <button class="ghost back" autofocus on.click={navigation.show(:records)}>
      <Icon name={icons.arrow_left}/>"All runs"
    </button>
    if not batch.is_in_bath() {
      <button class="ghost" on.click={ask_to_delete(id, @number)}>"Delete"</button>
    }
    <button on.click={@is_writing = true}>"Add a note"</button>
    <button on.click={Files.download(File([record.to_csv(@number, batch)], "{@number}.csv"))}>
      <Icon name={icons.download}/>"Download CSV"
    </button>
    <button class="primary" on.click={Window.print()}><Icon name={icons.printer}/>"Print"</button>
  </div>
  <RecordSheet number={@number} batch={batch}/>
  if @is_writing {
    <RemarkDialog id={id} label={batch.label} purpose={:note} on.close={@is_writing = false}/>
  }
}

action ask_to_delete(id: Int, number: Text) {
  skip if running

  detail = "The whole record goes from this browser, for good. Print or download it first."
  if await dialog.confirm(
    "Delete {number}?",
    detail: detail,
    accept: "Delete the record",
    is_destructive: true,
  ) {
    entries.update(bench => bench.remove(id))
  }
}
