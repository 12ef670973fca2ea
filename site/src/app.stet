import widgets/tooltips
import ./floor/floor { Floor }
import ./panels/assistants { Assistants }
import ./panels/header { Header }
import ./panels/repairs { Repairs }
import ./panels/setup { Setup }
import ./session

view Page() {
  <div class="console dark">
    <Header/>
    <main class="stage">
      <Floor scene={session.scene} proposals={session.rehearsal.proposals}/>
    </main>
    <aside class="panel">
      if session.phase == :setup {
        <Setup/>
      } else {
        <Repairs/>
        <Assistants/>
      }
    </aside>
    <tooltips.Tooltips/>
  </div>
}
