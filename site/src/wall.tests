// These tests read back how a pair of strips is shown.
import test_tabs { BoundingBox, BrowserTab, css }
import ./design { Design }
import ./driving { open_with }
import ./papers { Paper }
import ./reading { Measured, are_level, captions, drawn, measured }

with test_tabs

const sample = Design {
  format: :strips,
  strips_paper: Paper(250, 700),
  headpiece_paper: Paper(300, 400),
  hanging: :upright,
}

const first = ".stage [data-piece=first_strip]"
const second = ".stage [data-piece=second_strip]"
const head = ".stage [data-piece=headpiece]"

fn box(tab: BrowserTab, piece: Str, part: Str) -> BoundingBox {
  tab.bounding_box(css("{piece} {part}"))
}

fn named(tab: BrowserTab, piece: Str, name: Str) -> BoundingBox {
  box(tab, piece, "[aria-label='{name}']")
}

fn is_left_of(a: BoundingBox, b: BoundingBox) -> Bool { a.x + a.width < b.x }
fn is_over(a: BoundingBox, b: BoundingBox) -> Bool { a.y + a.height < b.y }
fn is_within_rounding(a: F64, b: F64) -> Bool { (a - b).abs() < 0.1 }

test "each strip has its line, with its share of the dedication and seals on the outer side" {
  set_time_limit(120s)
  tab = open_with(sample)
  expect drawn(tab, picture: first)
    == "Xuân | an | khang | đức | tài | như | ý | Kính | tặng | ông | bà"
  expect drawn(tab, picture: second)
    == "Niên | thịnh | vượng | phúc | thọ | vô | biên | Xuân | Đinh | Mùi"
  expect drawn(tab, picture: head) == "Phúc" and tab.count(css(".stage .seal")) == 2
  (opening, name) = (named(tab, first, "Opening seal"), named(tab, second, "Name seal"))
  expect is_over(opening, named(tab, first, "Kính")) and is_over(named(tab, second, "Mùi"), name)
  for part in [opening, named(tab, first, "Kính")] {
    expect is_left_of(part, named(tab, first, "khang"))
  }

  for part in [name, named(tab, second, "Mùi")] {
    expect is_left_of(named(tab, second, "vượng"), part)
  }
}

test "the pieces hang to one scale, with the headpiece above and between the strips" {
  set_time_limit(120s)
  tab = open_with(sample)
  for picture in [".stage .scroll", ".stage .map", ".preview .scroll", ".preview .map"] {
    if picture == ".stage .map" { tab.click("Guides") }
    tab.set_printing(picture.starts_with(".preview"))
    [left, right, top] = tab.bounding_boxes(css("{picture} .paper")) else panic("it has three")
    expect is_left_of(left, top) and is_left_of(top, right) and is_over(top, left)
    expect is_within_rounding(left.y, right.y) and is_within_rounding(left.height, right.height)
    expect (top.height / left.height - 400.0 / 700.0).abs() < 0.01
  }
}

// At 39 mm "khang" is 107 wide, and the dedication takes 15 + 26 on each side, of the 190 there
// are.
test "Guides and Measurements name each piece, and measure from its own edges" {
  set_time_limit(120s)
  tab = open_with(sample)
  verse = measured(tab, piece: "first_strip")[..7] + measured(tab, piece: "second_strip")[..7]
  expect verse.all(it => it.centre is "124.5" | "125" and it.size == "39") and are_level(tab, 7)
  expect measured(tab, piece: "headpiece")
    == [Measured { name: "Phúc", centre: "150", baseline: "251", size: "103" }]
  expect tab.texts(css(".measurements h3"))
    == ["First strip, 25 × 70 cm", "Second strip, 25 × 70 cm", "Headpiece, 30 × 40 cm"]
  expect captions(tab)[1..] == [
    "Second strip, 25 × 70 cm · couplet 39 mm · dedication 10 mm",
    "Headpiece, 30 × 40 cm · word 103 mm",
  ]

  tab.click("Guides")
  expect tab.texts(css(".stage .title")) == ["First strip", "Second strip", "Headpiece"]
  expect tab.attribute(css("{second} .margin"), "d") == "M30 50H220V660H30Z"
  papers = tab.bounding_boxes(css(".stage .paper"))
  for name in tab.bounding_boxes(css(".stage .map text")) {
    expect not papers.any(it => it.overlaps(name))
  }
}

test "from the right, the strips change places, and a lone line of dedication is on the second" {
  set_time_limit(120s)
  var design = copy sample
  design.style.is_from_right = true
  tab = open_with(design)
  expect is_left_of(box(tab, second, ".paper"), box(tab, first, ".paper"))
  for name in ["Opening seal", "Kính"] {
    expect is_left_of(named(tab, first, "khang"), named(tab, first, name))
  }

  for name in ["Name seal", "Mùi"] {
    expect is_left_of(named(tab, second, name), named(tab, second, "vượng"))
  }

  tab.type("Dedication", "\nXuân Đinh Mùi\n ")
  expect drawn(tab, picture: first) == "Xuân | an | khang | đức | tài | như | ý"
  expect drawn(tab, picture: second).ends_with("biên | Xuân | Đinh | Mùi") and are_level(tab, 7)
}

test "unequal lines start level, and the empty positions are outlined and pointed out" {
  set_time_limit(120s)
  tab = open_with(sample)
  tab.type("Second line", "Niên thịnh vượng phúc thọ")
  warning = "The first line has 7 syllables, and the second has 5."
  expect tab.has_text(css(".verdict"), warning) and are_level(tab, 5)
  tab.click("Guides")
  expect tab.count(css(".stage .vacancy rect")) == 2
  for i in 1..=2 {
    expect box(tab, second, ".vacancy :nth-child({i})").y
      == box(tab, first, ".cells :nth-child({5 + i})").y
  }

  tab.set_printing(true)
  expect tab.texts(css(".preview .alert")) == [warning]
  expect tab.count(css(".preview .scroll [data-piece=second_strip] .vacancy rect")) == 2
}
