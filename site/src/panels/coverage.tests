import test_tabs { open_tab }
import ../rules/point { Point }
import ../rules/quilt { PatchCount }

test "the coverage still shows when the arrows reach the wall's side" with test_tabs {
  tab = open_tab("/")
  for _ in 0..36 { tab.press("right") }
  expect tab.is_visible("This patch is bare.")
}

test "every aim is at the patch that's under it" (seed: Int, patch_count: PatchCount) {
  wall = quilt.generate(seed, patch_count)

  // These run right round the wall's sides, as well as across it.
  for x in 0..=840 by 60 {
    for y in 0..=480 by 60 {
      target = Point(F64(x), F64(y))
      expect patch_under(Aim(target), wall) is some(i)
        and (wall.patches[i].contains(target) or wall.patches[i].distance_to_outline(target) < 1e-6)
    }
  }
}
