// Says that the plan keeps a batch in a bath past its longest stay, while she can still act on it.
import ../rules/batch { Batch }
import ../rules/outlook { Overstay }
import ../rules/times
import ../state

import icons { Icon }

pub view OverstayNotice(batch: Batch, overstay: Overstay) {
  live verb = if overstay.step >= batch.changes.size {
    "would run"
  } else if overstay.runs_out < state.now {
    "ran"
  } else {
    "runs"
  }

  <p class="overstay">
    <Icon name={icons.triangle_alert}/>
    <span>
      "Its stay in "
      <b>{batch.place_name(overstay.step)}</b>
      " {@verb} out at {times.near(overstay.runs_out, state.now)}, "
      "and the plan keeps it there until {times.done_by(overstay.until, state.now)}."
    </span>
  </p>
}

// The same, only for the bath that this batch is in now.
pub view PresentOverstay(id: Int) {
  shown = state.outlooks.first_where(one => one.id == id) else return
  overstay = shown.overstays.first_where(one => one.step < shown.batch.changes.size) else return

  <OverstayNotice batch={shown.batch} overstay={overstay}/>
}
