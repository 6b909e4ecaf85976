import ../state
import ./agenda { Agenda, Clashes, Interruptions }
import ./away_panel { AwayPanel }
import ./batch_card { BatchCard }
import ./day_chart { DayChart }
import ./day_panel { DayPanel }
import ./next_up { NextUp }
import ./new_batch { NewBatchDialog }
import ./scanning { OpenerButton }

import icons { Icon }

pub view BenchScreen() {
  var is_adding = false

  <div class="bench">
    <div class="top"><NextUp/><DayPanel/><AwayPanel/></div>
    <Clashes/>
    <Interruptions/>
    <section class="batches" aria-label="Batches" tabindex="-1">
      <header class="section-head">
        <h2>"On the bench"</h2>
        <p class="legend"><Icon name={icons.moon}/>"marks a bath that can be left overnight"</p>
        <OpenerButton on.click={@is_adding = true}>
          <Icon name={icons.plus}/>"Add a batch"
        </OpenerButton>
      </header>
      if state.outlooks.is_empty() { <p class="empty">"There are no batches on the bench."</p> }
      for outlook in state.outlooks { <BatchCard outlook={outlook}/> }
    </section>
    if not state.outlooks.is_empty() {
      <section class="plan" aria-label="The rest of today">
        <header class="section-head"><h2>"The rest of today"</h2></header>
        <div class="panel"><DayChart/><Agenda/></div>
      </section>
    }
    if @is_adding { <NewBatchDialog on.close={@is_adding = false}/> }
  </div>
}
