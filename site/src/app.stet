import ./state
import ./views/bench_screen { BenchScreen }
import ./views/change_dialog { ChangeDialog }

import widgets/toasts
import widgets/tooltips

view Page() {
  <div class="app">
    <header class="masthead">
      <h1><img src="/vial.svg" alt=""/>"Specimen Embedding Bench Guide"</h1>
    </header>
    <main><BenchScreen/></main>
    if state.changing is some(changing) { <ChangeDialog changing={changing}/> }
    <toasts.ToastList/>
    <tooltips.Tooltips/>
  </div>
}
