// Where the player is aiming. A press picks the target, a drag flattens the arc, and letting go
// throws.
import ./play
import ./rules/aim { Aim }
import ./rules/point { Point }
import ./rules/quilt
import ./scene/camera { near_bank, place_of }

// A hand that wobbles less than this during a click still throws a steep lob.
const wobble = 20.0

// Dragging back to the painter's bank calls the throw off.
type Drag { pointer: Int, target: Point, is_called_off: Bool = false }

pub var aim: Aim? = none
var drag: Drag? = none

pub live is_called_off = @drag is some(drag) and drag.is_called_off

pub fn press(event: PointerEvent) {
  if event.button != 0 or @drag is not none { return }
  hover(event)
  if @aim is some(aim) { @drag = Drag { pointer: event.id, target: aim.target } }
}

pub fn move(event: PointerEvent) {
  if @drag is none { hover(event) }
  if edit @drag is some(drag) and drag.pointer == event.id {
    place = place_of(event)
    sweep = steadied(place - drag.target)
    drag.is_called_off = place.y > near_bank
    @aim = if drag.is_called_off { none } else { Aim(drag.target, sweep: sweep) }
  }
}

pub fn release(event: PointerEvent) {
  if @drag?.pointer != event.id { return }
  throw()
  hover(event)
}

pub fn leave() {
  if @drag is none { @aim = none }
}

pub fn cancel() {
  @drag = none
  @aim = none
}

// The keyboard moves the aim a step at a time, starting from the middle of the wall.
pub fn nudge(target_step: Point = Point {}, sweep_step: Point = Point {}) {
  if @drag is not none { return }
  before = @aim else Aim(quilt.frame.center())
  @aim = Aim(before.target + target_step, sweep: steadied(before.sweep + sweep_step))
}

// This ends any drag, and leaves a steep lob aimed at the same target.
pub fn throw() {
  @drag = none
  thrown = @aim else return
  play.throw(thrown)
  @aim = Aim(thrown.target)
}

fn steadied(sweep: Point) -> Point {
  if sweep.length() < wobble { Point {} } else { sweep }
}

fn hover(event: PointerEvent) {
  place = place_of(event)
  @aim = if quilt.frame.contains(place) { Aim(place) } else { none }
}

// A button that's let go in another window may never be reported.
task cancel_on_blur {
  loop {
    await Window.wait_for(["blur"])
    cancel()
  }
}
