import widgets/dialog
import widgets/toasts
import widgets/tooltips
import ./commands
import ./floor/floor { Floor }
import ./panels/assistants { Assistants }
import ./panels/coach { Coach }
import ./panels/debrief { Debrief }
import ./panels/header { Header }
import ./panels/help { Help }
import ./panels/inspector { Inspector }
import ./panels/news { Key, Ticker }
import ./panels/pulse { Pulse }
import ./panels/repairs { Repairs }
import ./panels/setup { Setup }
import ./replay
import ./rules/rehearsal
import ./session

// Calling everyone back can't be undone, so no key or button does it without asking.
claim before rehearsal.Rehearsal.call_back(_) { dialog.confirm returned true }

view Page() {
  <div class="console dark" on.keydown={commands.press(event)}>
    <Header/>
    <main id="stage" class="stage" inert={not session.can_open}>
      <Pulse scene={replay.scene} history={session.history}/>
      <Floor
        scene={replay.scene}
        proposals={if session.phase == :running { session.rehearsal.proposals } else { [] }}
      />
      <footer>
        <Ticker
          terms={replay.scene.terms}
          news={session.rehearsal.lecture.news}
          until={replay.scene.now}
        />
        <Key terms={replay.scene.terms}/>
      </footer>
    </main>
    <aside class="panel">
      match session.phase {
        :setup => <Setup/>
        :running => {
          if session.scenario == :walk_through { <Coach now={session.scene.now}/> }
          <Repairs/>
          <Assistants/>
        }
        :debrief => <Debrief/>
      }
    </aside>
    if session.inspected is some(place) { <Inspector place={place} scene={replay.scene}/> }
    if session.is_help_open { <Help/> }
    <dialog.ConfirmDialog/>
    <toasts.ToastList/>
    <tooltips.Tooltips/>
  </div>
}
