// When she'll be away from the bench.
import ../entries
import ../rules/away { Break }
import ../rules/times
import ../rules/typed { unless_blank }
import ../rules/wording
import ../state
import ./entry_form { EntryForm, Problem }

import icons { Icon }
import locale
import time { Date, TimeOfDay }
import widgets/dialog

pub view AwayPanel() {
  <section class="panel away" aria-label="Your time away">
    <Breaks/>
    <Return/>
  </section>
}

view Breaks() {
  var is_adding = false

  <div class="breaks">
    <p class="eyebrow">"Breaks today"</p>
    if state.breaks.is_empty() { <p class="muted">"None"</p> }
    for one in state.breaks {
      <p class="break">
        <span>
          <b>{one.name}</b>
          " {times.near(one.start, state.now)} to {times.near(one.end, state.now)}"
        </span>
        <button
          class="ghost icon small"
          aria-label="Remove {wording.of_break(one, state.now)}"
          on.click={remove_break(one)}
        >
          <Icon name={icons.x}/>
        </button>
      </p>
    }
    <button class="small" on.click={@is_adding = true}>
      <Icon name={icons.plus}/>"Add a break"
    </button>
    if @is_adding { <BreakDialog on.close={@is_adding = false}/> }
  </div>
}

fn remove_break(unwanted: Break) { entries.update(bench => bench.remove_break(unwanted)) }

view BreakDialog(on.close) {
  var from: TimeOfDay? = none
  var until: TimeOfDay? = none
  var name = ""

  fn add() {
    (some(first), some(last)) = (@from, @until)
      else fail Problem { message: "Enter when the break starts and ends." }

    now = state.exact_now()
    (start, end, title) = (times.on_day(now, first), times.on_day(now, last), unless_blank(@name))
    entries.update(bench => bench.add_break(start, end, title, now))
    on.close()
  }

  <dialog.AlertDialog aria-label="Add a break" on.close={on.close()}>
    <EntryForm send={add} accept="Add the break" on.cancel={on.close()}>
      <h2>"Add a break today"</h2>
      <div class="pair">
        <label>"From" <input type="time" autofocus value={edit @from}/></label>
        <label>"Until" <input type="time" value={edit @until}/></label>
      </div>
      <label>"Name (optional)" <input autocomplete="off" value={edit @name}/></label>
    </EntryForm>
  </dialog.AlertDialog>
}

view Return() {
  var is_editing = false

  live day = times.date(state.back_at)

  <div class="return">
    <p class="eyebrow">"Back at"</p>
    <p>
      <b class="back">"{locale.date(@day, :short_weekday)} {@day} {times.clock(state.back_at)}"</b>
    </p>
    <button class="small" aria-label="Change when I'm back" on.click={@is_editing = true}>
      "Change"
    </button>
    if state.current.entered_return(state.now) is not none {
      <button class="small ghost" aria-label="Clear when I'm back" on.click={clear_return()}>
        "Clear"
      </button>
    }
    if @is_editing { <ReturnDialog on.close={@is_editing = false}/> }
  </div>
}

fn clear_return() {
  now = state.exact_now()
  entries.update(bench => bench.set_return(none, now)) catch _ {
    panic("clearing is never refused")
  }
}

view ReturnDialog(on.close) {
  var day: Date? = times.date(state.back_at)
  var shown: TimeOfDay? = times.time_of_day(state.back_at)

  fn save() {
    (some(on_day), some(at_time)) = (@day, @shown)
      else fail Problem { message: "Enter a date and a time." }

    (at, now) = (times.on_date(on_day, at_time), state.exact_now())
    entries.update(bench => bench.set_return(at, now))
    on.close()
  }

  <dialog.AlertDialog aria-label="When are you back?" on.close={on.close()}>
    <EntryForm send={save} accept="Set my return" on.cancel={on.close()}>
      <h2>"When are you back?"</h2>
      <p class="muted">"Unless you say otherwise, it's the next 08:00 from Monday to Friday."</p>
      <div class="pair">
        <label>"Date" <input type="date" autofocus value={edit @day}/></label>
        <label>"Time" <input type="time" value={edit @shown}/></label>
      </div>
    </EntryForm>
  </dialog.AlertDialog>
}
