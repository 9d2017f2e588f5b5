// The whole picture, from back to front.
import browser
import ../aiming
import ../double_press
import ../keys
import ../play
import ./camera { view_box, view_height, view_width }
import ./canal { Canal }
import ./confetti { Confetti }
import ./mural { Mural }
import ./painter { FlyingBalloon, Painter }
import ./sight { Sight }
import ./town { Town }

pub view Scene() {
  <svg
    id="scene"
    viewBox="{view_box.left} {view_box.top} {view_width} {view_height}"
    role="application"
    aria-label="The wall. Aim with the arrow keys, and throw with Space."
    tabindex="0"
    on.keydown={keys.handle(event, keys.on_the_wall)}
    on.pointerdown={aiming.press(event, double_press.has_strayed())}
    on.pointermove={aiming.move(event)}
    on.pointerup={aiming.release(event)}
    on.pointerleave={aiming.leave(event)}
    on.pointercancel={aiming.lose_pointer()}
    on.contextmenu.prevent={}
  >
    <Town/>
    <Canal/>
    <Mural/>
    <Sight/>
    <Painter/>
    <FlyingBalloon/>
    if play.outcome == :won { <Confetti/> }
  </svg>
}

pub fn undo_stray_press(control: Element) {
  if control.id == "scene" { aiming.undo_press() }
}
