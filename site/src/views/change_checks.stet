// What has to be settled before a vial is opened: its label, its time, and the stretch ahead.
import ../rules/batch { Batch, Refusal }
import ../rules/protocol { Time }
import ../rules/times
import ../rules/typed { is_same_label, is_written }
import ../rules/warnings { Warning, are_accepted }
import ../rules/wording
import ../state
import ./entry_form { Problem }
import ./scanning { LabelField, LabelForm, LabelHint }

import icons { Icon }

pub data Checked { began: Time, label_read: Text, early_reason: Text, accepted: List<Warning> }

pub view Checks(id: Int, batch: Batch, on.pass: Checked, on.cancel) {
  var label_read = ""
  var reason = ""
  var accepted: List<Warning> = []

  live is_right_vial = is_same_label(@label_read, batch.label)
  live time_left = batch.time_left(state.now)
  live raised = state.current.warnings(id, state.now, state.now, state.back_at)
  live planned = state.visits.first_where(visit => visit.batch_id == id)?.start

  fn check() {
    began = state.exact_now()
    if not @is_right_vial { refuse_label(@label_read) }
    if @time_left > 0 and not is_written(@reason) { fail Refusal.needs_reason }
    if not are_accepted(@raised, @accepted) { fail Refusal.not_warned }
    early_reason = if @time_left > 0 { @reason.trim() } else { "" }
    on.pass(Checked { began, label_read: @label_read.trim(), early_reason, accepted: @raised })
  }

  <LabelForm
    send={check}
    accept="Continue"
    decline="Not now"
    has_passed={@is_right_vial}
    on.cancel={on.cancel()}
    on.refuse={entry_form.scroll_to_problem()}
  >
    <label>
      "Label on the vial"
      <LabelField class="reading" label={edit @label_read}/>
      <LabelHint>"Type or scan it from the vial in your hand, and not from the screen."</LabelHint>
    </label>
    if @time_left > 0 {
      <div class="caution early">
        <p>
          <Icon name={icons.timer}/>
          <b>"This bath has {times.countdown(@time_left)} still to run"</b>
        </p>
        <label>
          "Reason for cutting it short"
          <input autocomplete="off" value={edit @reason}/>
          <small>"The reason stays on the run record."</small>
        </label>
      </div>
    }
    <Commitment id={id} batch={batch}/>
    <WarningList warnings={@raised} accepted={edit @accepted}/>
    if not @raised.is_empty() and @planned is some(start) and start > state.now {
      <p class="advice">
        "The plan has room for this at {times.near(start, state.now)}, if you wait."
      </p>
    }
  </LabelForm>
}

fn refuse_label(label_read: Str) {
  if not is_written(label_read) { fail Refusal.needs_label }
  other = state.current.labelled(label_read) else fail Refusal.wrong_label
  fail Problem {
    message: "Wrong vial. That's {other.label}, another batch on the bench. Put it back.",
  }
}

// Says what this change commits her to.
view Commitment(id: Int, batch: Batch) {
  job = state.current.jobs(state.now).first_where(one => one.batch_id == id) else return
  stretch = job.stretch_begun_at(state.now)
  last = stretch.last() else return
  length = times.rough(last.end - stretch[0].start)
  place = batch.place_name(last.step)
  will_last = job.after_rushing(stretch).lasts(state.back_at)

  if stretch.size > 1 {
    <p class="commitment">
      <b>
        if job.is_mid_stretch() {
          "This stretch can't be paused."
        } else {
          "This begins a stretch that can't be paused."
        }
      </b>
      " It's {stretch.size} changes and {length} to "
      if will_last {
        "the next safe stop, {place}."
      } else {
        "{place}, which won't last until you're back."
      }
    </p>
  } else if not will_last {
    <p class="commitment">"{place} won't last until you're back."</p>
  } else if batch.next_bath() is some(bath) {
    <p class="commitment safe">"It can be left overnight in {bath.fluid}."</p>
  }
}

pub view WarningList(warnings: [Warning], edit accepted: List<Warning>) {
  live labels = Map.of(state.outlooks, one => (one.id, one.batch.label))
  var ticked_under = @labels

  // A tick names a batch by its label, which another tab may change, or give to another vial.
  task follow_relabellings {
    restart on @labels

    @accepted = @accepted.map(tick => tick.relabelled(@ticked_under, @labels))
    @ticked_under = @labels
  }

  fn set_accepted(warning: Warning, is_accepted: Bool) {
    @accepted.retain(other => not other.is_same_concern(warning))
    if is_accepted { @accepted.push(warning) }
  }

  if not warnings.is_empty() {
    <div class="caution warnings" role="group" aria-label="Warnings">
      <p><Icon name={icons.triangle_alert}/><b>"Before you go ahead"</b></p>
      for index, warning in warnings key index {
        <label>
          <input
            type="checkbox"
            checked={are_accepted([warning], @accepted)}
            on.change={set_accepted(warning, checked)}
          />
          {wording.of_warning(warning, state.now)}
        </label>
      }
      <small>"Tick each one to go ahead anyway. That goes on the run record."</small>
    </div>
  }
}
