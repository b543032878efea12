import test_tabs { BoundingBox, css, open_tab }
import ./arrangement { Arrangement }

with test_tabs

// A tenth of a pixel allows for the browser's rounding.
fn is_within(inner: BoundingBox, outer: BoundingBox) -> Bool {
  inner.x > outer.x - 0.1
    and inner.y > outer.y - 0.1
    and inner.x + inner.width < outer.x + outer.width + 0.1
    and inner.y + inner.height < outer.y + outer.height + 0.1
}

test "in a real browser, all the ink is in its cells and inside the margins" {
  set_time_limit(120s)
  tab = open_tab("/")
  tab.type("Main word", "Ẩn Dật")
  tab.type("Dedication", "Nguyễn Thị Mỵ nghiêng mình kính tặng")
  tab.click("Guides")
  tab.click("Layout")
  for arrangement in Arrangement.all {
    tab.click(arrangement.label)
    margin = tab.bounding_box(css(".stage .margin"))
    cells = tab.bounding_boxes(css(".stage .cells rect"))
    inks = tab.bounding_boxes(css(".stage .ink"))
    expect inks.size == 23
    for i, ink in inks { expect is_within(ink, cells[i]) and is_within(ink, margin) }
    expect tab.bounding_boxes(css(".stage .seal")).count(seal => is_within(seal, margin)) == 2
  }
}

test "no sheet's name is on the paper, where it could hide a syllable, or is cut off" {
  set_time_limit(120s)
  tab = open_tab("/")
  tab.click("Guides")
  for (size, count) in [("30 × 60 cm", 2 + 3), ("69 × 138 cm", 4 + 6)] {
    tab.click(size)
    (map, paper) = (tab.bounding_box(css(".stage .map")), tab.bounding_box(css(".stage .paper")))
    names = tab.bounding_boxes(css(".stage .tile text"))
    expect names.size == count and names.all(it => is_within(it, map) and not it.overlaps(paper))
  }
}
