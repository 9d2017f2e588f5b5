// A curved cut across a patch, from one corner of its outline to another.
import math { pi }
import ./point { Point }
import ./polygon { Polygon }

// Lines are made of edges about this long, so that a later seam has many corners to start from.
const stitch_length = 18.0

// How far a seam stays from the patch's outline, except near its ends.
const clearance = 36.0

// `start` and `end` are positions in the patch's corners, and `stitches` are the points between.
pub data Seam { start: Size, end: Size, stitches: List<Point> } where start < end

// The points strictly between `from` and `to`. `bow` bends the line like a C, and `wave` like an S.
pub fn stitches_between(from: Point, to: Point, bow: F64 = 0.0, wave: F64 = 0.0) -> List<Point> {
  steps = (from.distance_to(to) / stitch_length).to_int_clamped(low: 2)
  sideways = (to - from).quarter_turn()
  List.filled_by(steps - 1, i => {
    share = F64(i + 1) / F64(steps)
    bend = bow * (pi * share).sin() + wave * (2.0 * pi * share).sin()
    from.toward(to, share) + sideways * bend
  })
}

// Whether the seam stays inside the patch, and leaves no sharp tip or thin neck.
pub fn Seam.fits(self, patch: Polygon) -> Bool {
  (from, to) = (patch.corners[@start], patch.corners[@end])
  from.distance_to(to) >= clearance and @stitches.all(stitch => {
    from_end = min(stitch.distance_to(from), stitch.distance_to(to))
    patch.contains(stitch) and patch.distance_to_outline(stitch) >= min(0.7 * from_end, clearance)
  })
}

// Both halves get the very same points for the seam, and keep all their other edges. That's why
// neighbors can be found by comparing edges exactly.
pub fn Seam.split(self, patch: Polygon) -> (Polygon, Polygon) {
  corners = patch.corners
  (
    Polygon { corners: corners[@start..=@end] + @stitches.reversed() },
    Polygon { corners: corners[@end..] + corners[..=@start] + @stitches },
  )
}
