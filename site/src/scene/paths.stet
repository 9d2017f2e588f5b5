// Shapes as the text of an SVG path.
import ../rules/point { Point }
import ../rules/polygon { Polygon }

pub fn of_point(point: Point) -> Text { "{point.x.to_fixed(1)},{point.y.to_fixed(1)}" }

pub fn of_polygon(polygon: Polygon) -> Text { "M{polygon.corners.map(of_point).join(" ")}Z" }
