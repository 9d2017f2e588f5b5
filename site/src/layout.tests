import test_tabs { css, open_tab }

with test_tabs

test "the wall and the controls fit each screen, and none covers another" {
  (width, height) = each((1280, 800), (820, 1100), (360, 640), (740, 360))
  tab = open_tab("/")
  tab.resize(width, height)
  boxes = tab.bounding_boxes(css("#patches, h1, button, .panel, #hint"))
  for i, box in boxes {
    expect not boxes[..i].any(other => other.overlaps(box))
    expect box.x >= 0.0 and box.x + box.width <= F64(width)
    expect box.y >= 0.0 and box.y + box.height <= F64(height)
  }
}

test "the buckets don't hide the tools on a small phone that's held sideways" {
  tab = open_tab("/")
  tab.resize(568, 260)
  expect not tab.bounding_box(css(".buckets")).overlaps(tab.bounding_box(css(".tools")))
}
