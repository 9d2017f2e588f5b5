import ./borders { Border, shared_edges }
import ./polygon { Edge }

fn is_on_frame(edge: Edge) -> Bool {
  frame.distance_to_outline(edge.from.toward(edge.to, 0.5)) < 1e-6
}

// How far two outlines run together. This measures the picture, and doesn't compare corners.
fn length_in_contact(a: Polygon, b: Polygon) -> F64 {
  touching = a.edges().filter(edge => b.distance_to_outline(edge.from.toward(edge.to, 0.5)) < 0.5)
  touching.sum(edge => edge.length())
}

test "the patches fill the wall with no gap or overlap" (seed: Int, patch_count: PatchCount) {
  patches = generate(seed, patch_count).patches
  expect patches.size == patch_count
  expect patches.sum(patch => patch.area()).is_near(width * height, 1e-6)

  edges = patches.flat_map(patch => patch.edges())
  for edge in edges {
    twins = edges.count(other => other == Edge { from: edge.to, to: edge.from })
    expect twins == (if is_on_frame(edge) { 0 } else { 1 })
  }
}

test "patches that look like neighbors are neighbors, and differ in the answer" {
  wall = generate(each(0..20), 30)
  for second, b in wall.patches {
    for first, a in wall.patches[..second] {
      contact = length_in_contact(a, b)
      if wall.borders.has(Border { first, second }) {
        expect contact >= 32.0 and wall.answer[first] != wall.answer[second]
        expect shared_edges(a, b).sum(edge => edge.length()) == contact
      } else {
        expect contact == 0.0
      }
    }
  }
}

test "every patch has room for a button at its center" (seed: Int) {
  for patch in generate(seed, 30).patches {
    expect patch.contains(patch.center()) and patch.distance_to_outline(patch.center()) > 14.0
  }
}

test "a seed always gives the same wall, and another seed gives another" {
  expect generate(1, 12) == generate(1, 12)
  expect generate(1, 12) != generate(2, 12)
}
