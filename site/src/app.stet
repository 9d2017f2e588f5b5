import ./aiming
import ./keys
import ./panels/sheets { OpenSheet }
import ./panels/top_bar { TopBar }
import ./panels/tray { Tray }
import ./panels/verdict { Verdict }
import ./play
import ./scene/scene { Scene }

view Page() {
  <main
    class="game light"
    on.keydown={keys.handle(event, keys.anywhere)}
    on.pointerup={aiming.release_elsewhere(event)}
  >
    <TopBar/>
    <Scene/>
    <Tray/>
    if play.outcome != :playing { <Verdict/> }
    <OpenSheet/>
  </main>
}
