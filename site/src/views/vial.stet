import ../rules/batch { Batch }

// The fluid has its stage's colour, and the tissue turns black once it has met osmium, as it does.
pub view Vial(batch: Batch) {
  live first_osmium = batch.protocol.steps.find_where(step => step.stage is :osmium)
  live is_black = @first_osmium is some(step) and step < batch.changes.size
  live stage = batch.bath()?.stage

  <svg class="vial stage-{@stage?.name else "none"}" viewBox="0 0 60 104" aria-hidden="true">
    <path class="glass" d="M17 16v5q-10 3-10 12v60q0 9 9 9h28q9 0 9-9V33q0-9-10-12v-5z"/>
    <path class="fluid" d="M10 58q20 5 40 0v34q0 7-7 7H17q-7 0-7-7z"/>
    <rect class="cap" x="12" y="2" width="36" height="15" rx="3"/>
    <path class="ribs" d="M19 5v9M26 5v9M34 5v9M41 5v9"/>
    <g class="tissue" class.black={@is_black}>
      <rect x="17" y="90" width="7" height="7" rx="1.5" transform="rotate(-10 20 93)"/>
      <rect x="27" y="91" width="7" height="7" rx="1.5"/>
      <rect x="37" y="90" width="6" height="6" rx="1.5" transform="rotate(24 40 93)"/>
    </g>
    <path class="shine" d="M14 66v18"/>
    <rect class="tape" x="7" y="34" width="46" height="18"/>
    if batch.label.char_count() <= 5 {
      <text x="30" y="47.5">{batch.label}</text>
    } else {
      <path class="writing" d="M14 40h32M14 46h20"/>
    }
  </svg>
}
