// These tests measure the printed map in a real browser.
import test_tabs { BrowserTab, css, open_tab }
import ./design { Design, Words }
import ./driving { load_and_print }
import ./papers { Hanging, Paper, usual_stock }

with test_tabs

// This is short enough for every paper to hold it.
const brief = Design { words: Words { word: "An", first: "an", second: "an" }, smallest: 3 }

// The size in points at which the labels are printed, once it's clear that they all have one size.
fn points(tab: BrowserTab) -> F64 {
  first = ".preview .map > :first-child"
  size = tab.attribute(css("{first} .tile:has(text + text)"), "font-size") else panic("it has one")
  expect tab.count(css(".preview .map :is(.tile, .title):not([font-size='{size}'])")) == 0

  height = tab.attribute(css("{first} .paper"), "height")?.to_float() else panic("it's a number")
  pixels = tab.bounding_box(css("{first} .paper")).height
  (size.to_float() else panic("it's a number")) * pixels / height * 72.0 / 96.0
}

// No label is cut off, on a paper, or on top of another.
fn expect_clear(tab: BrowserTab) {
  map = tab.bounding_box(css(".preview .map"))
  papers = tab.bounding_boxes(css(".preview .map .paper"))
  labels = tab.bounding_boxes(css(".preview .map text"))
  for i, label in labels {
    expect map.x <= label.x and label.x + label.width <= map.x + map.width
    expect map.y <= label.y and label.y + label.height <= map.y + map.height
    expect not (papers + labels[..i]).any(it => it.overlaps(label))
  }
}

test "the sample's map can be read, as one scroll and as strips on the largest paper" {
  set_time_limit(120s)
  tab = open_tab("/")
  for (design, labels) in [
    (Design {}, 2 + 3),
    (Design { format: :strips, strips_paper: Paper(690, 1380) }, 2 * (4 + 6 + 1) + (3 + 2 + 1)),
  ] {
    load_and_print(tab, design)
    expect tab.count(css(".preview .map text")) == labels and points(tab) >= 6.0
    expect_clear(tab)
  }
}

test "a scroll's labels are at least 6 pt and clear of each other, on each usual paper" {
  set_time_limit(5m)
  tab = open_tab("/")
  for paper in usual_stock {
    for hanging in [Hanging.upright, Hanging.sideways] {
      load_and_print(tab, Design { ..brief, paper, hanging })
      expect points(tab) >= 6.0
      expect_clear(tab)
    }
  }
}

test "so are those of strips, with no headpiece or any usual one" {
  set_time_limit(5m)
  tab = open_tab("/")
  pair = Design { ..brief, format: :strips, strips_paper: usual_stock[each(0..10)] }
  var designs: List<Design> = [Design { ..pair, words: Words { ..brief.words, word: "" } }]
  for headpiece_paper in usual_stock {
    for hanging in [Hanging.upright, Hanging.sideways] {
      designs.push(Design { ..pair, headpiece_paper, hanging })
    }
  }

  for design in designs {
    load_and_print(tab, design)
    expect points(tab) >= 6.0
    expect_clear(tab)
  }
}
