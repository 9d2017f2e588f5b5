// The part of the world that's always in view. The scenery runs on past it to fill the window.
import ../rules/point { Point }
import ../rules/polygon { Bounds }

// The least room for the scene, in style.css and layouts.css, is worked out from this by hand.
pub const view_box = Bounds { left: -26, top: -46, right: 866, bottom: 672 }
pub const view_width = view_box.right - view_box.left
pub const view_height = view_box.bottom - view_box.top
pub const view_middle = Point(view_box.left + view_width / 2.0, view_box.top + view_height / 2.0)

// The canal lies between these two heights.
pub const far_bank = 512.0
pub const near_bank = 636.0

// Where a pointer is in the world. The picture is centered in its element, as large as will fit.
pub fn place_of(event: PointerEvent) -> Point {
  scale = min(event.width / view_width, event.height / view_height)
  view_middle + Point(event.x - event.width / 2.0, event.y - event.height / 2.0) / scale
}
