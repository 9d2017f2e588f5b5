// Where the player is aiming. A press picks the target, a drag flattens the arc, and letting go
// throws. A finger's aim stays standing instead, until it's thrown or called off.
import browser
import ./play
import ./rules/aim { Aim }
import ./rules/point { Point }
import ./rules/quilt
import ./scene/camera { near_bank, place_of }

// A hand that wobbles less than this during a click still throws a steep lob.
const wobble = 20.0

// A finger that's below the wall moves a standing aim this share of its own way, for precision.
const slide_share = 0.5

// An aim hovers while it follows the arrows, or a mouse or a pen that isn't pressed.
type State = idle | hovering(Aim) | dragging(Drag) | standing(Aim) | sliding(Slide)

// There's no aim while the pointer is over the quay, where letting go keeps the balloon.
type Drag { pointer: Int, is_finger: Bool, target: Point, aim: Aim? }

// The place is where the finger last was, in the world.
type Slide { pointer: Int, place: Point, aim: Aim }

var state = State.idle

// The aim that was standing as the latest press on the picture began. It outlasts the press, since
// a tap may turn out to be unmeant only after it has lifted.
var stood_before: Aim? = none

pub live aim: Aim? = match @state {
  :idle => none
  :hovering(aim) | :standing(aim) => aim
  :dragging(drag) => drag.aim
  :sliding(slide) => slide.aim
}

live held_pointer: Int? = match @state {
  :dragging(drag) => drag.pointer
  :sliding(slide) => slide.pointer
  else => none
}

// An aim still stands while it's being slid.
pub live is_standing = @state is :standing(_) | :sliding(_)
live standing_aim = if @is_standing { @aim } else { none }
pub live is_by_finger = @is_standing or (@state is :dragging(drag) and drag.is_finger)
pub live is_over_quay = @state is :dragging(drag) and drag.aim is none
pub live forecast = if @aim is some(aim) { play.forecast_for(aim) } else { none }

tested claim if @is_standing { @aim is not none and play.outcome == :playing }

// A stray press is the second half of a double one that began elsewhere. It can slide an aim, but
// can't make one.
pub fn press(event: PointerEvent, is_stray: Bool) {
  if not can_take_hold(event) { return }

  @stood_before = @standing_aim
  place = place_of(event)
  if @state is :standing(aim) and event.touch and place.y > quilt.height {
    @state = :sliding(Slide { pointer: event.id, place, aim })
  } else if not is_stray {
    aim_afresh(event, place)
  }
}

// One pointer aims at a time, by its main button, and never a pinch's second finger.
fn can_take_hold(event: PointerEvent) -> Bool {
  event.button == 0 and @held_pointer is none and not is_later_finger(event)
}

fn aim_afresh(event: PointerEvent, target: Point) {
  // A finger's aim would be left standing after the end.
  if event.touch and play.outcome != :playing { return }

  if quilt.frame.contains(target) {
    @state = :dragging(Drag { pointer: event.id, is_finger: event.touch, target, aim: Aim(target) })
  } else {
    hover(event)
  }
}

pub fn move(event: PointerEvent) {
  if @held_pointer is none { hover(event) }
  if @held_pointer != event.id { return }

  place = place_of(event)
  if edit @state is :dragging(drag) {
    sweep = steadied(place - drag.target)
    drag.aim = if place.y > near_bank { none } else { Aim(drag.target, sweep: sweep) }
  }

  if edit @state is :sliding(slide) {
    slide.aim = slide.aim.slid_by((place - slide.place) * slide_share)
    slide.place = place
  }
}

// A mouse may well cross the wall on its way to the buttons, so that leaves a standing aim alone.
fn hover(event: PointerEvent) {
  if event.touch or @is_standing { return }

  place = place_of(event)
  @state = if quilt.frame.contains(place) { :hovering(Aim(place)) } else { :idle }
}

pub fn leave(event: PointerEvent) {
  if @state is :hovering(_) and not event.touch { @state = :idle }
}

pub fn release(event: PointerEvent) {
  if @held_pointer != event.id { return }
  if event.touch {
    @state = standing_or_idle(@aim)
    focus_wall()
  } else {
    throw_on_release(event)
  }
}

// Lifting a finger never throws.
fn throw_on_release(event: PointerEvent) {
  proved require not event.touch

  throw()
  hover(event)
}

// This ends any drag, and leaves a steep lob aimed at the same target. But a finger's aim waits for
// a balloon in the air to land, and leaves nothing.
pub fn throw() {
  if @is_by_finger and not play.can_throw { return }

  thrown = @aim
  was_by_finger = @is_by_finger
  drop_aim()
  if thrown is some(aim) {
    play.throw(aim)
    if not was_by_finger { @state = :hovering(Aim(aim.target)) }
  }
}

// The keyboard moves the aim a step at a time, starting from the middle of the wall.
pub fn nudge(target_step: Point = Point {}, sweep_step: Point = Point {}) {
  claim never uses play.throw

  before = @aim else Aim(quilt.frame.center())
  nudged = Aim(before.target + target_step, sweep: steadied(before.sweep + sweep_step))
  match @state {
    :idle | :hovering(_) => @state = :hovering(nudged)
    :standing(_) => @state = :standing(nudged)
    :sliding(slide) => @state = :sliding(Slide { ..slide, aim: nudged })
    :dragging(_) => {}
  }
}

// This leaves no aim at all, and none to go back to.
pub fn drop_aim() {
  @state = :idle
  @stood_before = none
}

// This goes back to whatever stood before the latest press, which wasn't meant to aim.
pub fn undo_press() { @state = standing_or_idle(@stood_before) }

// The player didn't choose this, so it costs no aim that was standing, nor a slide's progress.
pub fn lose_pointer() {
  if @state is :dragging(_) { undo_press() } else { @state = standing_or_idle(@standing_aim) }
}

// A button that's let go in another window may never be reported.
task lose_pointer_on_blur {
  loop {
    await Window.wait_for(["blur"])
    lose_pointer()
  }
}

// A second finger, anywhere on the page, makes this a pinch. If the first has already moved, the
// browser zooms without canceling either.
pub fn give_way_to_pinch(event: PointerEvent) {
  if @is_by_finger and @held_pointer is not none and is_later_finger(event) { undo_press() }
}

// While an aim stands, a tap on a bucket leaves the focus on the wall, where Space throws.
pub fn hold_focus(event: PointerEvent) {
  if @is_standing { event.prevent_default() }
}

// A finger's drag doesn't do this by itself. `Window.focus` could light the frame up, as for a key.
fn focus_wall() {
  if document.get_element_by_id("scene") is some(scene) {
    scene.focus(focus_visible: false, prevent_scroll: true)
  }
}

fn is_later_finger(event: PointerEvent) -> Bool {
  event.touch and browser.event_of(event.handle)?.as<browser.PointerEvent>()?.is_primary == false
}

fn standing_or_idle(aim: Aim?) -> State {
  if aim is some(standing) { :standing(standing) } else { :idle }
}

fn steadied(sweep: Point) -> Point {
  if sweep.length() < wobble { Point {} } else { sweep }
}
