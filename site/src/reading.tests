// Helpers with which page tests read the page back. Those that work it are in driving.tests.
import json
import test_tabs { BoundingBox, BrowserTab, css, role }
import ./design { Design }

pub fn drawn(tab: BrowserTab, picture: Str = ".stage") -> Text {
  names = List.filled_by(tab.count(css("{picture} .ink")), i => {
    tab.attribute(css("{picture} .ink:nth-child({i + 1})"), "aria-label") else "?"
  })

  names.join(" | ")
}

pub fn paper_shown(tab: BrowserTab, picture: Str = ".stage") -> Text {
  paper = css("{picture} .paper")
  "{tab.attribute(paper, "width") else "?"} by {tab.attribute(paper, "height") else "?"}"
}

pub fn saved_in(tab: BrowserTab) -> Design {
  json.decode<Design>(tab.stored(:local, "scroll") else "")
}

// Each paper in a list, with the sizes of its letters.
pub fn sizes_listed(tab: BrowserTab, purpose: Str = "scroll") -> Map<Text, Text> {
  cells = tab.texts(css("[aria-label='For the {purpose}'] tbody td"))
  var sizes = Map<Text, Text>()
  for at in 0..cells.size by 3 { sizes[cells[at]] = cells[at + 1] }
  sizes
}

// The papers of the first strip, the second and the headpiece, or of those that are shown.
pub fn papers_shown(tab: BrowserTab) -> List<Text> {
  List.filled_by(tab.count(css(".stage .paper")), i => {
    paper_shown(tab, picture: ".stage [data-piece]:nth-child({i + 1})")
  })
}

pub fn papers_listed(tab: BrowserTab, purpose: Str = "scroll") -> List<Text> {
  tab.texts(css("[aria-label='For the {purpose}'] .row-link"))
}

// The size of the tallest letters that are listed for a paper. This is 0 if it isn't listed.
pub fn tallest_on(tab: BrowserTab, paper: Str, purpose: Str = "scroll") -> Int {
  sizes = sizes_listed(tab, purpose: purpose).get(paper) else return 0
  sizes.split_text("–").list().last()?.strip_suffix(" mm")?.to_int() else panic("it's a size")
}

pub fn fill_on(tab: BrowserTab, paper: Str) -> Text? {
  cells = tab.texts(css(".papers tbody td"))
  cells[(try cells.find(paper)) + 2]
}

pub fn captions(tab: BrowserTab) -> List<Text> { tab.texts(css(".caption div")) }

pub data Measured { name: Text, centre: Text, baseline: Text, size: Text }

// Opens Measurements, and reads one piece's table.
pub fn measured(tab: BrowserTab, piece: Str = "scroll") -> List<Measured> {
  tab.click(role(:tab, "Measurements"))
  tab.texts(css(".measurements [data-piece={piece}] td"))
    .chunks(4)
    .map(row => Measured { name: row[0], centre: row[1], baseline: row[2], size: row[3] })
}

pub fn pages_printed(tab: BrowserTab) -> Int {
  tab.set_printing(true)
  count = tab.count(css(".page"))
  tab.set_printing(false)
  count
}

// Whether the first positions have the same baseline and size on both strips.
pub fn are_level(tab: BrowserTab, positions: Int) -> Bool {
  (first, second) = (measured(tab, piece: "first_strip"), measured(tab, piece: "second_strip"))
  first[..positions].map(it => (it.baseline, it.size))
    == second[..positions].map(it => (it.baseline, it.size))
}

// The syllables that are drawn at each of these scales, and at no other, where 1 is 100 mm.
pub fn counts_at(tab: BrowserTab, picture: Str, scales: [Str]) -> List<Int> {
  counts = scales.map(scale => tab.count(css("{picture} .ink[transform$='scale({scale})']")))
  expect counts.sum() == tab.count(css("{picture} .ink"))
  counts
}

pub fn piece_shown(piece: Str) -> Text { ".stage [data-piece={piece}]" }

pub fn box_in(tab: BrowserTab, piece: Str, part: Str) -> BoundingBox {
  tab.bounding_box(css("{piece_shown(piece)} {part}"))
}

// The box around a syllable or a seal.
pub fn box_of(tab: BrowserTab, piece: Str, name: Str) -> BoundingBox {
  box_in(tab, piece, "[aria-label='{name}']")
}

pub fn is_left_of(a: BoundingBox, b: BoundingBox) -> Bool { a.x + a.width < b.x }
pub fn is_over(a: BoundingBox, b: BoundingBox) -> Bool { a.y + a.height < b.y }
