// Helpers with which page tests open the page and work it. Those that read it are in reading.tests.
import json
import test_tabs { BrowserTab, css, open_tab, role }
import ./design { Design }

// The page takes this up as it would a change from another tab.
pub fn load(tab: BrowserTab, design: Design) { tab.store(:local, "scroll", json.encode(design)) }

pub fn load_and_print(tab: BrowserTab, design: Design) {
  load(tab, design)
  tab.set_printing(true)
}

pub fn open_with(design: Design) -> BrowserTab {
  tab = open_tab("/")
  load(tab, design)
  tab
}

// Opens the page with nothing on the scroll but this word.
pub fn open_with_word(word: Str) -> BrowserTab {
  tab = open_tab("/")
  tab.type("Main word", word)
  for field in ["First line", "Second line", "Dedication"] { tab.type(field, "") }
  for seal in ["Opening seal", "Name seal"] { tab.click(role(:checkbox, seal)) }
  tab
}

pub fn open_with_phrase(phrase: Str, dedication: Str) -> BrowserTab {
  tab = open_tab("/")
  tab.click("Browse New Year words")
  tab.click(css(".phrases [aria-label^='{phrase}:']"))
  tab.type("Dedication", dedication)
  tab.click("Layout")
  tab
}

pub fn enter(tab: BrowserTab, field: Str, text: Str) {
  tab.type(field, text)
  tab.press("enter")
}

pub fn set_size(tab: BrowserTab, field: Str, size: Str) {
  tab.click("My stall")
  enter(tab, field, size)
}

pub fn turn(tab: BrowserTab, part: Str, direction: Str) {
  tab.click(css("[role=group][aria-label='{part}'] button", text: direction))
}

pub fn choose_paper(tab: BrowserTab, purpose: Str, size: Str) {
  tab.click(css("[aria-label='For the {purpose}'] .row-link", text: size))
}
