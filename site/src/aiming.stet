// Where the player is aiming. A press picks the target, a drag flattens the arc, and letting go
// throws. A finger's aim stays standing instead, until it's thrown or called off.
import browser
import ./double_press
import ./play
import ./rules/aim { Aim }
import ./rules/point { Point }
import ./rules/quilt
import ./scene/camera { near_bank, place_of }

// A hand that wobbles less than this during a click still throws a steep lob.
const wobble = 20.0

// A finger that's below the wall moves a standing aim this share of its own way, for precision.
const slide_share = 0.5

// Dragging back to the painter's bank calls the throw off.
type Drag { pointer: Int, target: Point, is_called_off: Bool = false }

// The place is where the finger last was, in the world.
type Slide { pointer: Int, place: Point }

pub var aim: Aim? = none
pub var is_by_finger = false
var drag: Drag? = none
var slide: Slide? = none

// The aim that was standing as the latest press on the picture began.
var stood_before: Aim? = none

pub live is_standing = @is_by_finger and @drag is none
pub live is_called_off = @drag is some(drag) and drag.is_called_off
pub live forecast = if @aim is some(aim) { play.forecast_for(aim) } else { none }

tested claim if @is_standing { @aim is not none and play.outcome == :playing }
tested claim if @slide is not none { @is_standing }

pub fn press(event: PointerEvent) {
  if event.button != 0 or @drag is not none or @slide is not none or is_later_finger(event) {
    return
  }

  @stood_before = if @is_standing { @aim } else { none }
  place = place_of(event)
  if event.touch and @is_standing and place.y > quilt.height {
    @slide = Slide { pointer: event.id, place }
    return
  }

  if double_press.has_strayed() or (event.touch and play.outcome != :playing) { return }
  hover(event)
  if not quilt.frame.contains(place) { return }
  @drag = Drag { pointer: event.id, target: place }
  @aim = Aim(place)
  @is_by_finger = event.touch
}

// A second finger, anywhere on the page, makes this a pinch. If the first has already moved, the
// browser zooms without canceling either.
pub fn give_way_to_pinch(event: PointerEvent) {
  is_finger_aiming = @is_by_finger and (@drag is not none or @slide is not none)
  if is_finger_aiming and is_later_finger(event) { take_back() }
}

fn is_later_finger(event: PointerEvent) -> Bool {
  event.touch and browser.event_of(event.handle)?.as<browser.PointerEvent>()?.is_primary == false
}

// Undoes the latest press on the picture, which wasn't meant to aim.
pub fn take_back() { stand(@stood_before) }

pub fn move(event: PointerEvent) {
  if @drag is none { hover(event) }
  if edit @drag is some(drag) and drag.pointer == event.id {
    place = place_of(event)
    sweep = steadied(place - drag.target)
    drag.is_called_off = place.y > near_bank
    @aim = if drag.is_called_off { none } else { Aim(drag.target, sweep: sweep) }
  }

  if edit @slide is some(slide) and slide.pointer == event.id {
    place = place_of(event)
    @aim = @aim?.slid_by((place - slide.place) * slide_share)
    slide.place = place
  }
}

pub fn release(event: PointerEvent) {
  if @drag?.pointer != event.id and @slide?.pointer != event.id { return }
  if event.touch {
    stand(@aim)
    focus_wall()
  } else {
    throw_on_release(event)
  }
}

// Lifting a finger never throws.
fn throw_on_release(event: PointerEvent) {
  proved require not event.touch

  throw()
  hover(event)
}

// A finger's drag doesn't do this by itself. `Window.focus` could light the frame up, as for a key.
fn focus_wall() {
  if document.get_element_by_id("scene") is some(scene) {
    scene.focus(focus_visible: false, prevent_scroll: true)
  }
}

// While an aim stands, a tap on a bucket leaves the focus on the wall, where Space throws.
pub fn hold_focus(event: PointerEvent) {
  if @is_standing { event.prevent_default() }
}

pub fn leave(event: PointerEvent) {
  if @drag is none and not event.touch and not @is_standing { @aim = none }
}

pub fn cancel() {
  @stood_before = none
  stand(none)
}

// The player didn't choose this, so it costs no aim that was standing.
pub fn interrupt() {
  if @drag is not none {
    take_back()
  } else {
    stand(if @is_standing { @aim } else { none })
  }
}

fn stand(aim: Aim?) {
  @drag = none
  @slide = none
  @aim = aim
  @is_by_finger = aim is not none
}

// The keyboard moves the aim a step at a time, starting from the middle of the wall.
pub fn nudge(target_step: Point = Point {}, sweep_step: Point = Point {}) {
  claim never uses play.throw

  if @drag is not none { return }
  before = @aim else Aim(quilt.frame.center())
  @aim = Aim(before.target + target_step, sweep: steadied(before.sweep + sweep_step))
}

// This ends any drag, and leaves a steep lob aimed at the same target. But a finger's aim waits for
// a balloon in the air to land, and leaves nothing.
pub fn throw() {
  if @is_by_finger and not play.can_throw { return }

  thrown = @aim
  was_by_finger = @is_by_finger
  cancel()
  if thrown is some(aim) {
    play.throw(aim)
    if not was_by_finger { @aim = Aim(aim.target) }
  }
}

fn steadied(sweep: Point) -> Point {
  if sweep.length() < wobble { Point {} } else { sweep }
}

// A mouse may well cross the wall on its way to the buttons, so that leaves a standing aim alone.
fn hover(event: PointerEvent) {
  if event.touch or @is_standing { return }

  place = place_of(event)
  @aim = if quilt.frame.contains(place) { Aim(place) } else { none }
}

// A button that's let go in another window may never be reported.
task interrupt_on_blur {
  loop {
    await Window.wait_for(["blur"])
    interrupt()
  }
}
