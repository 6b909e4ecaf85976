// The things that are done to a batch only now and then.
import ../entries
import ../navigation
import ../rules/outlook { Outlook }
import ../rules/times
import ../state
import ./relabel_dialog { RelabelDialog }
import ./remark_dialog { Purpose, RemarkDialog }
import ./scanning { OpenerMenu }

import icons { Icon }
import widgets/menus

pub view BatchMenu(outlook: Outlook) {
  var writing: Purpose? = none
  var is_relabelling = false

  <OpenerMenu class="ghost icon" aria-label="More for {outlook.batch.label}">
    view label() { <Icon name={icons.ellipsis}/> }
    <menus.MenuItem on.click={set_resting(outlook.id, not outlook.is_resting)}>
      if outlook.is_resting {
        "Take it as far as it can go today"
      } else {
        "Begin no new stretch today"
      }
    </menus.MenuItem>
    <menus.MenuItem on.click={navigation.show_record(outlook.id)}>
      "Open its run record"
    </menus.MenuItem>
    <menus.MenuItem on.click={@is_relabelling = true}>"Relabel"</menus.MenuItem>
    <menus.MenuItem on.click={@writing = :note}>"Add a note"</menus.MenuItem>
    <menus.MenuItem on.click={@writing = :withdrawal}>"Withdraw"</menus.MenuItem>
  </OpenerMenu>
  if @writing is some(purpose) {
    <RemarkDialog
      id={outlook.id}
      label={outlook.batch.label}
      purpose={purpose}
      on.close={@writing = none}
    />
  }
  if @is_relabelling {
    <RelabelDialog id={outlook.id} label={outlook.batch.label} on.close={@is_relabelling = false}/>
  }
}

// "Today" lasts until midnight, or until she leaves if that's later.
fn set_resting(id: Int, is_resting: Bool) {
  midnight = times.next_midnight(state.now)
  end = if is_resting { max(midnight, state.current.leaves_at else midnight) } else { state.now }
  entries.update(bench => bench.rest(id, end))
}
