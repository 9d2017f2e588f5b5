import ../rules/quilt { PatchCount }

test "each tag is well inside its patch, and each sign is clear of every other border" (
  seed: Int,
  patch_count: PatchCount,
) {
  wall = quilt.generate(seed, patch_count)
  for patch in wall.patches {
    expect patch.contains(tag_place(patch)) and patch.distance_to_outline(tag_place(patch)) > 12.0
  }

  for border in wall.borders {
    place = middle_of(shared_edges(wall.patches[border.first], wall.patches[border.second]))
    for i, patch in wall.patches {
      expect (patch.distance_to_outline(place) < 6.0) == (i == border.first or i == border.second)
    }
  }
}
