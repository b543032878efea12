// Helpers with which page tests read a drawing back.
import json
import test_tabs { BrowserTab, css, open_tab, role }
import ./design { Design }

pub fn drawn(tab: BrowserTab, picture: Str = ".stage") -> Text {
  names = List.filled_by(tab.count(css("{picture} .ink")), i => {
    tab.attribute(css("{picture} .ink:nth-child({i + 1})"), "aria-label") else "?"
  })

  names.join(" | ")
}

pub fn paper_shown(tab: BrowserTab, picture: Str = ".stage") -> Text {
  paper = css("{picture} .paper")
  "{tab.attribute(paper, "width") else "?"} by {tab.attribute(paper, "height") else "?"}"
}

// Opens the page with nothing on the scroll but this word.
pub fn open_with_word(word: Str) -> BrowserTab {
  tab = open_tab("/")
  tab.type("Main word", word)
  for field in ["First line", "Second line", "Dedication"] { tab.type(field, "") }
  for seal in ["Opening seal", "Name seal"] { tab.click(role(:checkbox, seal)) }
  tab
}

pub fn open_with(design: Design) -> BrowserTab {
  tab = open_tab("/")
  tab.store(:local, "scroll", json.encode(design))
  tab
}

pub fn saved_in(tab: BrowserTab) -> Design {
  json.decode<Design>(tab.stored(:local, "scroll") else "")
}

pub fn enter(tab: BrowserTab, field: Str, text: Str) {
  tab.type(field, text)
  tab.press("enter")
}

pub fn open_with_phrase(phrase: Str, dedication: Str) -> BrowserTab {
  tab = open_tab("/")
  tab.click("Browse New Year words")
  tab.click(css(".phrases [aria-label^='{phrase}:']"))
  tab.type("Dedication", dedication)
  tab.click("Layout")
  tab
}

pub fn turn(tab: BrowserTab, part: Str, direction: Str) {
  tab.click(css("[role=group][aria-label='{part}'] button", text: direction))
}

pub fn set_size(tab: BrowserTab, field: Str, size: Str) {
  tab.click("My stall")
  enter(tab, field, size)
}

// Each paper in a list, with the sizes of its letters.
pub fn listed(tab: BrowserTab, purpose: Str = "scroll") -> Map<Text, Text> {
  cells = tab.texts(css("[aria-label='For the {purpose}'] tbody td"))
  var sizes = Map<Text, Text>()
  for at in 0..cells.size by 3 { sizes[cells[at]] = cells[at + 1] }
  sizes
}

pub fn choose_paper(tab: BrowserTab, purpose: Str, size: Str) {
  tab.click(css("[aria-label='For the {purpose}'] .row-link", text: size))
}

// The papers of the first strip, the second and the headpiece, or of those that are shown.
pub fn papers_shown(tab: BrowserTab) -> List<Text> {
  List.filled_by(tab.count(css(".stage .paper")), i => {
    paper_shown(tab, picture: ".stage [data-piece]:nth-child({i + 1})")
  })
}
