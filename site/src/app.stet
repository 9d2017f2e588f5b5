import ./aiming
import ./double_press
import ./keeping
import ./keys
import ./opening
import ./panels/bad_link { BadLink }
import ./panels/forecast_line { ForecastLine }
import ./panels/question { Question }
import ./panels/sheets { OpenSheet }
import ./panels/throw_buttons { ThrowButtons }
import ./panels/top_bar { TopBar }
import ./panels/tray { Tray }
import ./panels/verdict { Verdict }
import ./play
import ./scene/scene { Scene, undo_stray_press }
import ./scoring

// No control wipes a half-painted wall except "Wipe it", since `play.start` asks first.
claim never uses play.replace_game except [play.start, question.choose_wipe]

// The only other way to lose the open game is to come back after the kept wall has changed.
claim never uses play.show except [play.replace_game, play.open]
claim never uses play.open except [opening.open]
claim never uses opening.open except [opening.follow_address]

// Aiming is free. Paint, scores and the kept wall change only as a throw lands or a game is
// replaced, which stops any throw.
claim never uses play.land except [play.throw]
claim never uses scoring.save except [play.land]
claim never uses keeping.keep except [play.land]
claim never uses keeping.forget_own except [play.replace_game]
claim never uses play.throw except [aiming.throw, play.show]

// Only letting go with a mouse or a pen, a key or the Throw button can throw.
claim never uses aiming.throw except [
  aiming.throw_on_release,
  keys.handle,
  throw_buttons.press_throw,
]

view Page() {
  <main
    class="game light"
    class.has-standing-aim={aiming.is_standing}
    on.mount={double_press.listen(undo_stray_press)}
    on.keydown={keys.handle(event, keys.anywhere)}
    on.pointerdown={aiming.give_way_to_pinch(event)}
    on.mousedown={aiming.hold_focus(event)}
  >
    <TopBar/>
    <Scene/>
    <ForecastLine/>
    if opening.has_bad_link { <BadLink/> }
    <Tray/>
    if aiming.is_standing { <ThrowButtons/> }
    if play.outcome != :playing { <Verdict/> }
    <OpenSheet/>
    if play.is_asking { <Question/> }
  </main>
}
