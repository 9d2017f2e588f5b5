// The plane geometry that patches and splashes have in common.
import math { pi }
import ./point { Point }

pub data Edge { from: Point, to: Point }

pub fn Edge.length(self) -> F64 { @from.distance_to(@to) }

pub fn Edge.distance_to(self, point: Point) -> F64 {
  along = @to - @from
  if along == Point {} { return point.distance_to(@from) }
  share = (point - @from).dot(along) / along.dot(along)
  point.distance_to(@from.toward(@to, share.clamp(0.0, 1.0)))
}

pub data Bounds { left: F64, top: F64, right: F64, bottom: F64 }

pub fn Bounds.contains(self, point: Point) -> Bool {
  @left <= point.x <= @right and @top <= point.y <= @bottom
}

pub fn Bounds.widened(self, margin: F64) -> Bounds {
  Bounds {
    left: @left - margin,
    top: @top - margin,
    right: @right + margin,
    bottom: @bottom + margin,
  }
}

pub fn Bounds.nearest_to(self, point: Point) -> Point {
  Point(point.x.clamp(@left, @right), point.y.clamp(@top, @bottom))
}

// The corners run clockwise on the screen, and the last one is joined to the first.
pub data Polygon { corners: List<Point> }

pub fn Polygon.rectangle(left: F64, top: F64, right: F64, bottom: F64) -> Polygon {
  Polygon {
    corners: [Point(left, top), Point(right, top), Point(right, bottom), Point(left, bottom)],
  }
}

pub fn Polygon.edges(self) -> List<Edge> {
  List.filled_by(@corners.size, i => Edge {
    from: @corners[i],
    to: @corners[if i + 1 == @corners.size { 0 } else { i + 1 }],
  })
}

pub fn Polygon.area(self) -> F64 { @edges().sum(edge => edge.from.cross(edge.to)) / 2.0 }

// This is 1 for a circle, and falls toward 0 for a sliver.
pub fn Polygon.roundness(self) -> F64 {
  perimeter = @edges().sum(edge => edge.length())
  4.0 * pi * @area() / (perimeter * perimeter)
}

// The center of gravity.
pub fn Polygon.center(self) -> Point {
  var total = Point {}
  for edge in @edges() { total += (edge.from + edge.to) * edge.from.cross(edge.to) }
  total / (6.0 * @area())
}

pub fn Polygon.bounds(self) -> Bounds {
  far = F64.infinity()
  var bounds = Bounds { left: far, top: far, right: -far, bottom: -far }
  for corner in @corners {
    bounds.left = min(bounds.left, corner.x)
    bounds.top = min(bounds.top, corner.y)
    bounds.right = max(bounds.right, corner.x)
    bounds.bottom = max(bounds.bottom, corner.y)
  }

  bounds
}

// A point is inside if a ray from it to the right crosses the outline an odd number of times.
pub fn Polygon.contains(self, point: Point) -> Bool {
  var is_inside = false
  for i, to in @corners {
    from = @corners[if i == 0 { @corners.size - 1 } else { i - 1 }]
    if ray_crosses(from, to, point) { is_inside = not is_inside }
  }

  is_inside
}

pub fn ray_crosses(from: Point, to: Point, point: Point) -> Bool {
  (from.y > point.y) != (to.y > point.y)
    and point.x < from.x + (point.y - from.y) / (to.y - from.y) * (to.x - from.x)
}

pub fn Polygon.distance_to_outline(self, point: Point) -> F64 {
  var nearest = F64.infinity()
  for edge in @edges() { nearest = min(nearest, edge.distance_to(point)) }
  nearest
}
