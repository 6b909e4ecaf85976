import ./chime
import ./navigation { Screen }
import ./rules/bench { Bench }
import ./rules/draft { Draft }
import ./saving
import ./state
import ./views/bench_screen { BenchScreen }
import ./views/change_dialog { ChangeDialog }
import ./views/practice_bar { ModeSwitch, PracticeBar }
import ./views/protocols_screen { ProtocolsScreen }
import ./views/records_screen { RecordsScreen }
import ./views/reminders { ChimeSwitch, Reminders }
import ./views/unsaved_work { UnsavedWork }

import widgets/dialog
import widgets/tabs
import widgets/toasts
import widgets/tooltips

with chime.Speaker = chime.BrowserSpeaker {}

// No handler on any screen deletes a run record, or damaged text, without asking her first.
claim before Bench.remove(_, _) { dialog.confirm returned true }
claim before saving.delete_damaged(_, _) { dialog.confirm returned true }

view Page() {
  // This is kept here so that going to the bench for a change doesn't lose it.
  var unsaved_protocol: Draft? = none

  <div class="app" on.pointerup={chime.prepare()} on.keydown={chime.prepare()}>
    <header class="masthead">
      <h1><img src="/vial.svg" alt=""/>"Specimen Embedding Bench Guide"</h1>
      <tabs.Tabs
        id="screens"
        class="screens"
        aria-label="Screens"
        items={Screen.all}
        selected={navigation.screen}
        on.select={navigation.show(value)}
      >
        view label(screen) { {screen.title} }
      </tabs.Tabs>
      <div class="row"><ChimeSwitch/><ModeSwitch/></div>
    </header>
    if state.is_practice { <PracticeBar/> }
    <Reminders/>
    <main>
      <tabs.Panel id="screens">
        match navigation.screen {
          :bench => <BenchScreen/>
          :records => <RecordsScreen/>
          :protocols => <ProtocolsScreen unsaved={edit @unsaved_protocol}/>
        }
      </tabs.Panel>
    </main>
    if state.changing is some(changing) { <ChangeDialog changing={changing}/> }
    if @unsaved_protocol is not none { <UnsavedWork/> }
    <dialog.ConfirmDialog/>
    <toasts.ToastList/>
    <tooltips.Tooltips/>
  </div>
}
