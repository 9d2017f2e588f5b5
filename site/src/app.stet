import ./panels/top_bar { TopBar }
import ./panels/tray { Tray }
import ./scene/scene { Scene }

view Page() {
  <main class="game light">
    <TopBar/>
    <Scene/>
    <Tray/>
  </main>
}
