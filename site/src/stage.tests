import test_tabs { BoundingBox, css, open_tab, role }
import ./arrangement { Arrangement }
import ./driving { enter, open_with_word }

with test_tabs

test "the measurements say where the word and each seal go" {
  tab = open_with_word("An")
  tab.click("40 × 40 cm")
  tab.click("Studio seal")
  tab.click("My stall")
  enter(tab, "Sides", "120")
  enter(tab, "Studio, round", "31")
  tab.click(role(:tab, "Measurements"))

  // The word is 111 mm high, and the gap is 20 + 30. With the seal, that leaves 59 above and below.
  expect tab.texts(css(".measurements td"))
    == ["An", "199.5", "217", "100", "Studio seal", "263.5", "301", "31"]
  tab.click("Guides")
  expect tab.attribute(css(".stage .baseline"), "d") == "M120 217h159"
  expect tab.attribute(css(".stage .margin"), "d") == "M120 50H280V360H120Z"
  expect tab.attribute(css(".stage .centre"), "d") == "M200 0v400"
  expect tab.texts(css(".stage .tile text")) == ["A", "1", "B", "C", "2"]
  expect tab.count(css(".stage .tile rect")) == 6
}

test "a long composition has a measurement for every syllable" {
  set_time_limit(5m)
  tab = open_tab("/")
  tab.type("Dedication", "an ".repeat(120))
  tab.click(role(:tab, "Measurements"))
  expect tab.count(css(".measurements tbody tr")) == 1 + 14 + 120 + 2
}

// A tenth of a pixel allows for the browser's rounding.
fn is_within(inner: BoundingBox, outer: BoundingBox) -> Bool {
  inner.x > outer.x - 0.1
    and inner.y > outer.y - 0.1
    and inner.x + inner.width < outer.x + outer.width + 0.1
    and inner.y + inner.height < outer.y + outer.height + 0.1
}

test "in a real browser, all the ink is in its cells and inside the margins" {
  set_time_limit(120s)
  tab = open_tab("/")
  tab.type("Main word", "Ẩn Dật")
  tab.type("Dedication", "Nguyễn Thị Mỵ nghiêng mình kính tặng")
  tab.click("Guides")
  tab.click("Layout")
  for arrangement in Arrangement.all {
    tab.click(arrangement.label)
    margin = tab.bounding_box(css(".stage .margin"))
    cells = tab.bounding_boxes(css(".stage .cells rect"))
    inks = tab.bounding_boxes(css(".stage .ink"))
    expect inks.size == 23
    for i, ink in inks { expect is_within(ink, cells[i]) and is_within(ink, margin) }
    expect tab.bounding_boxes(css(".stage .seal")).count(seal => is_within(seal, margin)) == 2
  }
}

test "no sheet's name is on the paper, where it could hide a syllable, or is cut off" {
  set_time_limit(120s)
  tab = open_tab("/")
  tab.click("Guides")
  for (size, count) in [("30 × 60 cm", 2 + 3), ("69 × 138 cm", 4 + 6)] {
    tab.click(size)
    (map, paper) = (tab.bounding_box(css(".stage .map")), tab.bounding_box(css(".stage .paper")))
    names = tab.bounding_boxes(css(".stage .tile text"))
    expect names.size == count and names.all(it => is_within(it, map) and not it.overlaps(paper))
  }
}

test "the caption and the paper's row give the size of each part" {
  tab = open_with_word("An")
  tab.type("Second line", "an")
  tab.type("Dedication", "an")
  tab.click("40 × 40 cm")
  tab.click("My stall")
  enter(tab, "Sides", "120")
  enter(tab, "Smallest size", "12")
  expect tab.texts(css(".caption"))
    == ["40 × 40 cm · word 100 mm · couplet 20 mm · dedication 12 mm"]
  expect tab.texts(css(".papers tr:has([aria-current]) td"))[..2] == ["40 × 40 cm", "12–100 mm"]
}

fn needs(size: Str) -> Text {
  "With your margins and your smallest brush, it needs {size}."
}

test "a sheet of up to 3 m is offered to cut, and no longer one" {
  set_time_limit(120s)
  tab = open_tab("/")
  tab.type("First line", "khang")
  tab.paste("First line", " khang".repeat(152))
  expect tab.is_visible(needs("17.6 × 299.4 cm"))
  expect tab.texts(css(".apology button")) == ["Cut a sheet of 18 × 300 cm"]

  tab.paste("First line", " khang")
  expect tab.is_visible(needs("17.6 × 301.2 cm")) and tab.count(css(".apology button")) == 0
}

test "a sheet that's cut may hang either way, and stays in her stock, in order of size" {
  set_time_limit(120s)
  tab = open_tab("/")
  tab.click("Sideways")
  tab.type("First line", "khang")
  tab.paste("First line", " khang".repeat(79))
  tab.click("Cut a sheet of 18 × 168 cm")
  expect tab.texts(css("[aria-label='Hang it'] [aria-pressed=true]")) == ["Either way"]
  expect tab.texts(css(".papers tbody td")) == ["18 × 168 cm", "10–50 mm", "96%"]

  tab.click("Next visitor")
  tab.reload()
  tab.click("My stall")
  stock = tab.texts(css(".stock li"))
  expect stock.size == 11 and stock[5..8] == ["40 × 60 cm", "18 × 168 cm", "35 × 100 cm"]
}

test "with no paper left, the page says so, and the sheet that's cut is her only one" {
  set_time_limit(120s)
  tab = open_tab("/")
  tab.click("My stall")
  for paper in tab.texts(css(".stock li")) { tab.click("Remove {paper}") }
  expect tab.is_visible("There's no paper left. Add a size below.")
  expect tab.is_visible("No paper to suggest yet.") and tab.is_disabled("Print")
  expect tab.is_visible(needs("17.6 × 36.6 cm"))

  tab.click("Cut a sheet of 18 × 37 cm")
  expect tab.texts(css(".stock li")) == ["18 × 37 cm"]
  expect tab.texts(css(".papers tbody td")) == ["18 × 37 cm", "10–51 mm", "97%"]
}
