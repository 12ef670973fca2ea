import widgets/tooltips
import ./floor/floor { Floor }
import ./panels/header { Header }
import ./panels/setup { Setup }
import ./session

view Page() {
  <div class="console dark">
    <Header/>
    <main class="stage">
      <Floor scene={session.scene}/>
    </main>
    <aside class="panel">
      if session.phase == :setup { <Setup/> }
    </aside>
    <tooltips.Tooltips/>
  </div>
}
