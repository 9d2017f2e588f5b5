import json { Json }
import ./point { Point }
import ./quilt

pub const longest_sweep = 280.0

// Where a balloon will hit, and how far its paint will skid from there. With no sweep, it's the
// steepest of lobs.
pub type Aim { pub readonly target: Point, pub readonly sweep: Point }
  // A saved aim is held to this too. Rounding can leave a shortened sweep a hair too long.
  where quilt.frame.bounds().contains(target) and sweep.length() < longest_sweep + 1e-6

pub Aim is Json

// A target that's off the wall is moved onto it, and a sweep that's too long is shortened.
pub fn Aim.new(target: Point, sweep: Point = Point {}) -> Aim {
  Aim { target: quilt.frame.bounds().nearest_to(target), sweep: sweep.limited_to(longest_sweep) }
}

// The target stops at the wall's edge.
pub fn Aim.slid_by(self, step: Point) -> Aim {
  claim identical(result.sweep, @sweep)

  Aim { target: quilt.frame.bounds().nearest_to(@target + step), sweep: @sweep }
}

// This runs from 0 for the steepest arc to 1 for the most glancing.
pub fn Aim.glance(self) -> F64 { @sweep.length() / longest_sweep }
