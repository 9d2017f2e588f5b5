// The line that a balloon flies along. It's only for show, since the aim alone decides the splash.
import ../rules/aim { Aim }
import ../rules/point { Point }
import ../rules/quilt
import ./camera { near_bank }

// From the painter's feet to the balloon in their hand.
pub const reach = Point(31, -104)

// The painter runs along the quay to get behind the throw.
pub fn stance_for(aim: Aim) -> Point {
  x = aim.target.x - 130.0 - 1.3 * aim.sweep.x
  Point(x.clamp(10.0, quilt.width - 30.0), near_bank + 30.0)
}

// Where the balloon is, as `progress` runs from 0 to 1. This is a Bézier curve, which ends by
// dropping onto the target for a steep lob, and by running along the streak for a glancing one.
pub fn place_at(aim: Aim, progress: F64) -> Point {
  hand = stance_for(aim) + reach
  lift = Point(0, -230.0 * (1.0 - aim.glance()))
  approach = aim.target - aim.sweep * 0.7 + lift
  climb = hand.toward(approach, 0.45) + lift
  rest = 1.0 - progress
  hand * rest.powi(3)
    + climb * (3.0 * rest * rest * progress)
    + approach * (3.0 * rest * progress * progress)
    + aim.target * progress.powi(3)
}
