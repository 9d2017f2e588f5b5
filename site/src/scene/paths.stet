// Shapes as the text of an SVG path.
import ../rules/point { Point }
import ../rules/polygon { Edge, Polygon }

pub fn of_point(point: Point) -> Text { "{point.x.to_fixed(1)},{point.y.to_fixed(1)}" }

pub fn of_polygon(polygon: Polygon) -> Text { "M{polygon.corners.map(of_point).join(" ")}Z" }

// Edges that follow on from each other are joined, so that dashes run evenly along them.
pub fn of_edges(edges: [Edge]) -> Text {
  var path = ""
  for i, edge in edges {
    if i == 0 or edges[i - 1].to != edge.from { path.add("M{of_point(edge.from)}") }
    path.add(" {of_point(edge.to)}")
  }

  path
}
