// The part of the world that's always in view. The scenery runs on past it to fill the window.
import ../rules/polygon { Bounds }

pub const view_box = Bounds { left: -26, top: -46, right: 866, bottom: 672 }
pub const view_width = view_box.right - view_box.left
pub const view_height = view_box.bottom - view_box.top

// The canal lies between these two heights.
pub const far_bank = 512.0
pub const near_bank = 636.0
