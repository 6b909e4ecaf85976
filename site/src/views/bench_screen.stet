import ../state
import ./batch_card { BatchCard }
import ./day_panel { DayPanel }
import ./next_up { NextUp }

pub view BenchScreen() {
  <div class="bench">
    <div class="top"><NextUp/><DayPanel/></div>
    <section class="batches" aria-label="Batches" tabindex="-1">
      <header class="section-head"><h2>"On the bench"</h2></header>
      for outlook in state.outlooks { <BatchCard outlook={outlook}/> }
    </section>
  </div>
}
