import test_tabs { BoundingBox, css }
import ../helpers { open_kiln_with_q_tested }

with test_tabs

fn is_within(inner: BoundingBox, outer: BoundingBox) -> Bool {
  outer.x <= inner.x
    and outer.y <= inner.y
    and inner.x + inner.width <= outer.x + outer.width
    and inner.y + inner.height <= outer.y + outer.height
}

fn padded(box: BoundingBox) -> BoundingBox {
  BoundingBox { x: box.x - 2.0, y: box.y - 2.0, width: box.width + 4.0, height: box.height + 4.0 }
}

test "Q's results can be read in full, are tied to Q, and cover no letter, dot or scissors" {
  set_time_limit(120s)
  (width, height) = each((1366, 800), (390, 844))
  tab = open_kiln_with_q_tested(width, height)
  expect tab.texts(css(".ticket text")) == ["Q", "dot up", "like base A+B"]
  tag = tab.bounding_box(css(".ticket rect:not(.stub)"))
  expect is_within(tag, tab.bounding_box(css("#tray")))
  expect tab.bounding_boxes(css(".tag")).all(line => is_within(line, tag) and line.height >= 9.0)

  marks = tab.bounding_boxes(css(".label, .chalk, .scissors"))
  expect marks.size == 16 + 16 + 2 and not marks.any(mark => mark.overlaps(tag))

  string = padded(tab.bounding_box(css(".string")))
  expect string.overlaps(tag)
  expect tab.bounding_boxes(css(".label")).filter(label => label.overlaps(string))
    == [tab.bounding_box(css(".selected .label"))]
}
