import ./views/bench_screen { BenchScreen }

import widgets/tooltips

view Page() {
  <div class="app">
    <header class="masthead">
      <h1><img src="/vial.svg" alt=""/>"Specimen Embedding Bench Guide"</h1>
    </header>
    <main><BenchScreen/></main>
    <tooltips.Tooltips/>
  </div>
}
