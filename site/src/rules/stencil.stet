// A polygon that's made ready for testing thousands of points. A ray to the right can only cross
// the edges at its own height, so they're sorted into horizontal bands.
import ./point { Point }
import ./polygon { Edge, Polygon, ray_crosses }

const band_height = 4.0

pub type Stencil { top: F64, bands: List<List<Edge>> }

pub fn Stencil.new(polygon: Polygon) -> Stencil {
  bounds = polygon.bounds()
  top = bounds.top
  var bands = List.filled(band_at(bounds.bottom - top) + 1, List<Edge>())
  for edge in polygon.edges() {
    (from, to) = (band_at(edge.from.y - top), band_at(edge.to.y - top))
    for band in min(from, to)..=max(from, to) { bands[band].push(edge) }
  }

  Stencil { top, bands }
}

pub fn Stencil.contains(self, point: Point) -> Bool {
  // A point that's above or below the polygon has no band.
  @bands.get(band_at(point.y - @top)) is some(edges)
    and edges.count(edge => ray_crosses(edge.from, edge.to, point)) % 2 == 1
}

fn band_at(depth: F64) -> Int { (depth / band_height).floor().to_int_clamped() }
