// Keeps the second half of a double click or tap from acting on whatever the first half brought up
// or uncovered. It hears each press before any control does, and drops such a half's click, so no
// button has to guard itself. A surface that acts as a pointer comes down can't wait for a click,
// so it's told by `has_strayed` and `on_late_stray`.
import browser
import ./rules/point { Point }

// A press that follows a click this soon and this closely is its second half, even if the device
// doesn't say so.
const soon = 500ms
const close_pixels = 30.0

// Where in the window a click has just been.
var recent_click: Point? = none
var is_second_half = false

// What the latest press fell on, and what its first half did. A third press has that same first.
var latest_control: Element? = none
var first_control: Element? = none

// Whether the latest press is a second half that has missed the control that the first fell on.
pub fn has_strayed() -> Bool { @is_second_half and not is_first_control(@latest_control) }

// `on_late_stray` is given the control that a press fell on, if only the device's count shows that
// it has strayed. That comes after the pointer is down, and a finger may even have lifted.
pub fn listen(take on_late_stray: later nonblocking fn(Element)) {
  window.on_pointerdown(event => begin(event), capture: true)
  window.on_mousedown(event => hear_count(event, on_late_stray), capture: true)
  window.on_click(event => finish(event), capture: true)
}

fn begin(event: MouseEvent) {
  if not @is_second_half { @first_control = @latest_control }
  @latest_control = control_under(event)
  @is_second_half =
    @recent_click is some(click) and click.distance_to(pixel_of(event)) < close_pixels
}

fn hear_count(event: MouseEvent, on_late_stray: later nonblocking fn(Element)) {
  if event.detail > 1 and not @is_second_half {
    @is_second_half = true
    if has_strayed() and @latest_control is some(control) { on_late_stray(control) }
  }

  drop_if_unmeant(event)
}

fn finish(event: MouseEvent) {
  // A key's click counts 0.
  if event.detail == 0 { return }
  drop_if_unmeant(event)
  note_click(pixel_of(event))
}

// Even the same button may have become another, as "Show an answer" does.
fn drop_if_unmeant(event: MouseEvent) {
  control = control_under(event)
  is_button_repeated = event.detail > 1 and control?.matches("button") == true
  if is_button_repeated or (@is_second_half and not is_first_control(control)) {
    event.prevent_default()
    event.stop_propagation()
  }
}

action note_click(pixel: Point) {
  restart if running

  @recent_click = pixel

  // A dialog can take much of half a second to come up, so the time counts from when the click's
  // result has been drawn, which is before the second frame begins.
  for _ in 0..2 { _ = await Window.next_frame() }
  await sleep(soon)
  @recent_click = none
}

// The buckets count as one, since a quick change of mind between them uncovers nothing.
fn control_under(event: MouseEvent) -> Element? {
  target = try event.target_element
  target.closest(".buckets") else target.closest("button, [role=application]") else target
}

fn is_first_control(control: Element?) -> Bool { control?.is_same_node(@first_control) == true }

fn pixel_of(event: MouseEvent) -> Point { Point(event.client_x, event.client_y) }
