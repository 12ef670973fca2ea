import widgets/tooltips
import ./floor/floor { Floor }
import ./panels/assistants { Assistants }
import ./panels/header { Header }
import ./panels/news { Key, Ticker }
import ./panels/pulse { Pulse }
import ./panels/repairs { Repairs }
import ./panels/setup { Setup }
import ./session

view Page() {
  <div class="console dark">
    <Header/>
    <main class="stage">
      <Pulse scene={session.scene} history={session.history}/>
      <Floor scene={session.scene} proposals={session.rehearsal.proposals}/>
      <footer>
        <Ticker news={session.rehearsal.lecture.news} until={session.scene.now}/>
        <Key/>
      </footer>
    </main>
    <aside class="panel">
      if session.phase == :setup {
        <Setup/>
      } else {
        <Repairs/>
        <Assistants/>
      }
    </aside>
    <tooltips.Tooltips/>
  </div>
}
