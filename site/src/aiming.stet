// Where the player is aiming. A press picks the target, a drag flattens the arc, and letting go
// throws.
import ./play
import ./rules/aim { Aim }
import ./rules/point { Point }
import ./rules/quilt
import ./scene/camera { near_bank, place_of }

// A hand that wobbles less than this during a click still throws a steep lob.
const wobble = 20.0

// A press that follows a release this soon and this closely is the rest of a double click or tap.
const double_press_milliseconds = 500.0
const double_press_pixels = 30.0

// Dragging back to the painter's bank calls the throw off.
type Drag { pointer: Int, target: Point, is_called_off: Bool = false }

// The place is in the window's pixels.
type Release { place: Point, time_stamp: F64 }

pub var aim: Aim? = none
var drag: Drag? = none
var last_release_elsewhere: Release? = none

pub live is_called_off = @drag is some(drag) and drag.is_called_off
pub live forecast = if @aim is some(aim) { play.forecast_for(aim) } else { none }

pub fn press(event: PointerEvent) {
  if event.button != 0 or @drag is not none or began_elsewhere(event) { return }
  hover(event)
  if @aim is some(aim) { @drag = Drag { pointer: event.id, target: aim.target } }
}

pub fn move(event: PointerEvent) {
  if @drag is none { hover(event) }
  if edit @drag is some(drag) and drag.pointer == event.id {
    place = place_of(event)
    sweep = steadied(place - drag.target)
    drag.is_called_off = place.y > near_bank
    @aim = if drag.is_called_off { none } else { Aim(drag.target, sweep: sweep) }
  }
}

pub fn release(event: PointerEvent) {
  event.stop_propagation()  // The page takes any other release for one that's elsewhere.
  if @drag?.pointer != event.id { return }
  throw()
  hover(event)
}

pub fn release_elsewhere(event: PointerEvent) {
  place = Point(event.client_x, event.client_y)
  @last_release_elsewhere = Release { place, time_stamp: event.time_stamp }
}

// If the first half of a double click closes a dialog, the second falls on the wall behind it.
pub fn began_elsewhere(event: PointerEvent) -> Bool {
  first = @last_release_elsewhere else return false
  event.time_stamp - first.time_stamp < double_press_milliseconds
    and first.place.distance_to(Point(event.client_x, event.client_y)) < double_press_pixels
}

pub fn leave() {
  if @drag is none { @aim = none }
}

pub fn cancel() {
  @drag = none
  @aim = none
}

// The keyboard moves the aim a step at a time, starting from the middle of the wall.
pub fn nudge(target_step: Point = Point {}, sweep_step: Point = Point {}) {
  if @drag is not none { return }
  before = @aim else Aim(quilt.frame.center())
  @aim = Aim(before.target + target_step, sweep: steadied(before.sweep + sweep_step))
}

// This ends any drag, and leaves a steep lob aimed at the same target.
pub fn throw() {
  @drag = none
  thrown = @aim else return
  play.throw(thrown)
  @aim = Aim(thrown.target)
}

fn steadied(sweep: Point) -> Point {
  if sweep.length() < wobble { Point {} } else { sweep }
}

fn hover(event: PointerEvent) {
  place = place_of(event)
  @aim = if quilt.frame.contains(place) { Aim(place) } else { none }
}

// A button that's let go in another window may never be reported.
task cancel_on_blur {
  loop {
    await Window.wait_for(["blur"])
    cancel()
  }
}
