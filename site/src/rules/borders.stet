// Which patches are neighbors.
import ./point { Point }
import ./polygon { Edge, Polygon }

// Two neighbors, by their positions in the wall's list of patches.
pub data Border { first: Size, second: Size } where first < second

// Both outlines run clockwise, so they go along an edge that they share in opposite directions.
fn is_shared(edge: Edge, others: [Edge]) -> Bool {
  edge.from != edge.to and others.any(other => other.from == edge.to and other.to == edge.from)
}

pub fn shared_edges(a: Polygon, b: Polygon) -> List<Edge> {
  // The line that flashes is all of the border and nothing else, so neighbors always have one.
  claim every edge: Edge {
    result.has(edge)
      == (edge.from != edge.to and runs(a, edge.from, edge.to) and runs(b, edge.to, edge.from))
  }

  claim result.is_empty() == not share_an_edge(a, b)

  others = b.edges()
  a.edges().filter(edge => is_shared(edge, others))
}

// The outline goes straight from one of these corners to the other.
spec fn runs(outline: Polygon, from: Point, to: Point) -> Bool {
  corners = outline.corners
  any i in 0..corners.size { corners[i] == from and corners[after(i, corners.size)] == to }
}

// Two corners that follow each other in one outline also follow each other, backward, in the other.
pub spec fn share_an_edge(a: Polygon, b: Polygon) -> Bool {
  any i in 0..a.corners.size {
    any j in 0..b.corners.size {
      (from, to) = (a.corners[i], a.corners[after(i, a.corners.size)])
      from != to and b.corners[j] == to and b.corners[after(j, b.corners.size)] == from
    }
  }
}

spec fn after(index: Int, count: Int) -> Int {
  if index == count - 1 { 0 } else { index + 1 }
}

pub fn are_neighbors(a: Polygon, b: Polygon) -> Bool {
  claim result == share_an_edge(a, b)

  // Touching at a corner never counts, since neighbors have two different corners in common.
  claim if result {
    any p in a.corners {
      any q in a.corners { p != q and b.corners.has(p) and b.corners.has(q) }
    }
  }

  others = b.edges()
  a.edges().any(edge => is_shared(edge, others))
}

pub spec fn is_border(pair: Border, patches: [Polygon]) -> Bool {
  pair.second < patches.size and share_an_edge(patches[pair.first], patches[pair.second])
}

pub spec fn has_no_repeats(borders: [Border]) -> Bool {
  every pair: Border { borders.count(border => border == pair) <= 1 }
}

pub fn find_borders(patches: [Polygon]) -> List<Border> {
  claim every pair: Border { result.has(pair) == is_border(pair, patches) }
  claim has_no_repeats(result)

  var borders = List<Border>()
  for second in 0..patches.size {
    for first in 0..second {
      invariant has_no_repeats(borders)
      invariant every pair: Border {
        is_done = pair.second < second or (pair.second == second and pair.first < first)
        borders.has(pair) == (is_done and is_border(pair, patches))
      }

      if are_neighbors(patches[first], patches[second]) { borders.push(Border { first, second }) }
    }
  }

  borders
}
