// The run record, as it's printed and signed.
import ../rules/batch { Batch }
import ../rules/record { Finding }
import ../rules/times
import ../state

import extra/data_table { Query, column }

pub view RecordSheet(number: Str, batch: Batch) {
  live findings = record.findings(batch)

  <article class="panel sheet" aria-label="Run record">
    <header>
      <div>
        <p class="eyebrow">"Specimen processing for electron microscopy"</p>
        <h2>"Run record"</h2>
      </div>
      <p class="vial-label run-number">{number}</p>
    </header>
    if state.is_practice {
      <p class="stamp">"Practice run on a pretend clock. Not a record of real work."</p>
    }
    <dl>
      for (heading, value) in record.particulars(batch) key heading {
        <div>
          <dt class="eyebrow">{heading}</dt>
          <dd>
            if value == "" { "—" } else { {value} }
          </dd>
        </div>
      }
    </dl>
    <h3>"Fluid changes"</h3>
    <Changes batch={batch} findings={@findings}/>
    <h3>"Deviations (†), warnings and notes"</h3>
    if @findings.is_empty() { <p>"None recorded."</p> }
    <ul class="findings">
      for index, finding in @findings key index {
        <li>
          <b>
            {finding.kind.title} if finding.line is some(line) { ", no. {line}" }
          </b>
          <p>{finding.text}</p>
          <small>"{times.stamp(finding.at)}, {finding.operator}"</small>
        </li>
      }
    </ul>
    <footer>
      <p>"Technician's signature and date"</p>
      <p>"Reviewer's signature and date"</p>
    </footer>
    <small>
      "Each bath is timed from the confirmation of its change to that of the next, by the device's clock."
    </small>
  </article>
}

view Changes(batch: Batch, findings: [Finding]) {
  live columns = [
    column("number", "No.", sortable: false),
    column("fluid", "Change to", sortable: false, cell_class: "wrap"),
    column("confirmed", "Confirmed", sortable: false),
    column("prescribed", "Prescribed", sortable: false),
    column("actual", "Actual", sortable: false),
    column("label_read", "Label read", sortable: false, cell_class: "label-read"),
    column("covered", "Covered", sortable: false),
    column("operator", "By", sortable: false),
  ]
  live lines = record.lines(batch)

  // On one page of its own size, every line is drawn and each column fits its text.
  live listing =
    data_table.table(@lines, line => "{line.number}", @columns, Query { page_size: @lines.size })

  <data_table.Table class="changes" table={@listing} label="Fluid changes" cards={false}>
    view cell(line, field) {
      text = @listing.cell_text(line, field)
      if text == "" { <span class="muted">"—"</span> } else { {text} }
      if field == "fluid"
          and findings.any(one => one.line == line.number and one.kind.is_deviation) {
        <b>" †"</b>
      }
    }
  </data_table.Table>
}
