import ./state
import ./views/bench_screen { BenchScreen }
import ./views/change_dialog { ChangeDialog }
import ./views/practice_bar { ModeSwitch, PracticeBar }

import widgets/dialog
import widgets/toasts
import widgets/tooltips

view Page() {
  <div class="app">
    <header class="masthead">
      <h1><img src="/vial.svg" alt=""/>"Specimen Embedding Bench Guide"</h1>
      <ModeSwitch/>
    </header>
    if state.is_practice { <PracticeBar/> }
    <main><BenchScreen/></main>
    if state.changing is some(changing) { <ChangeDialog changing={changing}/> }
    <dialog.ConfirmDialog/>
    <toasts.ToastList/>
    <tooltips.Tooltips/>
  </div>
}
