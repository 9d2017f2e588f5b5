import ./aiming
import ./keys
import ./panels/forecast_line { ForecastLine }
import ./panels/question { Question }
import ./panels/sheets { OpenSheet }
import ./panels/throw_buttons { ThrowButtons }
import ./panels/top_bar { TopBar }
import ./panels/tray { Tray }
import ./panels/verdict { Verdict }
import ./play
import ./scene/scene { Scene }

// No control wipes a half-painted wall except "Wipe it", since `play.start` asks first.
claim never uses play.replace_game except [play.start, question.choose_wipe]

view Page() {
  <main
    class="game light"
    class.has-standing-aim={aiming.is_standing}
    on.keydown={keys.handle(event, keys.anywhere)}
    on.mousedown={aiming.hold_focus(event)}
    on.pointerup={aiming.release_elsewhere(event)}
  >
    <TopBar/>
    <Scene/>
    <ForecastLine/>
    <Tray/>
    if aiming.is_standing { <ThrowButtons/> }
    if play.outcome != :playing { <Verdict/> }
    <OpenSheet/>
    if play.is_asking { <Question/> }
  </main>
}
