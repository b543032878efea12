import test_tabs { BrowserTab, css, open_tab }
import ./arrangement { Style }
import ./design { Design, Format, Words }
import ./driving { choose_paper, enter, load_and_print, open_with_word }
import ./papers { Paper }
import ./reading { drawn }

with test_tabs

fn millimetres(pixels: F64) -> Text { (pixels * 25.4 / 96.0).to_fixed(0) }

test "the printout is a preview and then the sheets, each with its own part of the guide" {
  set_time_limit(120s)
  tab = open_tab("/")
  on_screen = drawn(tab)
  expect not tab.is_visible(css(".printout"))
  tab.click("Print")
  tab.click("Print 7 pages")
  tab.set_printing(true)
  expect not tab.is_visible(css(".app")) and drawn(tab, picture: ".preview .scroll") == on_screen
  expect tab.texts(css(".sheet strong")) == ["A1", "B1", "A2", "B2", "A3", "B3"]
  expect drawn(tab, picture: ".sheet:nth-child(2)") == "Phúc"
  expect drawn(tab, picture: ".sheet:nth-child(3)") == "Phúc"
  expect drawn(tab, picture: ".sheet:nth-child(5)")
    == "Niên | thịnh | vượng | phúc | thọ | vô | biên"
  expect tab.attribute(css(".sheet:nth-child(5) svg"), "viewBox") == "180 230 190 240"
  expect tab.count(css(".cross[stroke=black][transform='translate(185 235)']")) == 4
}

fn number(tab: BrowserTab, selector: Str, name: Str) -> Int {
  tab.attribute(css(selector), name)?.to_int() else panic("it's a whole number")
}

// A syllable in a guide, with where it's drawn and the edges of its cell.
data Mark { text: Text?, transform: Text?, left: Int, top: Int, right: Int, bottom: Int }

fn marks_in(tab: BrowserTab, guide: Str) -> List<Mark> {
  List.filled_by(tab.count(css("{guide} .ink")), i => {
    (ink, cell) = (css("{guide} .ink:nth-child({i + 1})"), "{guide} .cells :nth-child({i + 1})")
    (left, top) = (number(tab, cell, "x"), number(tab, cell, "y"))
    Mark {
      text: tab.attribute(ink, "aria-label"),
      transform: tab.attribute(ink, "transform"),
      left,
      top,
      right: left + number(tab, cell, "width"),
      bottom: top + number(tab, cell, "height"),
    }
  })
}

test "every sheet draws just what the whole guide has there, on the paper that she chose" {
  set_time_limit(5m)
  tab = open_tab("/")
  tab.type("Second line", "Niên thịnh vượng phúc thọ")
  tab.click("40 × 60 cm")
  tab.click("Guides")
  whole = marks_in(tab, ".stage")
  margin = tab.attribute(css(".stage .margin"), "d")
  tab.set_printing(true)
  expect whole.size == 20 and tab.count(css(".sheet")) == 9
  for i in 0..9 {
    (sheet, x, y) = (".sheet:nth-child({i + 2})", i % 3 * 180, i / 3 * 230)
    expect tab.attribute(css("{sheet} svg"), "viewBox") == "{x} {y} 190 240"
    expect marks_in(tab, sheet) == whole.filter(
      it => it.left < x + 190 and it.right > x and it.top < y + 240 and it.bottom > y
    )
    expect tab.attribute(css("{sheet} .margin"), "d") == margin
    expect tab.count(css("{sheet} .seal")) == 2 and tab.count(css("{sheet} .vacancy rect")) == 2
  }

  expect tab.texts(css(".preview .alert"))
    == ["The first line has 7 syllables, and the second has 5."]
}

test "the guides are printed at full size" {
  set_time_limit(120s)
  tab = open_with_word("An")
  tab.click("40 × 40 cm")
  tab.click("My stall")
  enter(tab, "Sides", "120")
  expect tab.texts(css(".caption")) == ["40 × 40 cm · word 100 mm"]
  tab.set_printing(true)
  sheet = tab.bounding_box(css(".sheet:nth-child(3) svg"))
  cell = tab.bounding_box(css(".sheet:nth-child(3) .cells rect"))
  expect [sheet.width, sheet.height, cell.width, cell.height].map(millimetres)
    == ["190", "240", "159", "111"]

  // The word starts 120 mm from the paper's edge, and this sheet starts at 180 mm.
  expect [cell.x - sheet.x, cell.y - sheet.y].map(millimetres) == ["-60", "149"]
  expect millimetres(tab.bounding_boxes(css(".ruler"))[0].width) == "100"
}

test "she can print only the preview, or only the guides" {
  set_time_limit(120s)
  tab = open_tab("/")
  for (choice, button, counts) in [
    ("Preview only", "Print 1 page", (1, 0)), ("Guides only", "Print 6 pages", (0, 6)),
  ] {
    tab.set_printing(false)
    tab.click("Print")
    tab.click(choice)
    tab.click(button)
    tab.set_printing(true)
    expect (tab.count(css(".preview")), tab.count(css(".sheet"))) == counts
  }
}

test "unequal lines are pointed out before printing, and a blank scroll can't be printed" {
  tab = open_tab("/")
  tab.type("First line", "Xuân")
  tab.click("Print")
  expect tab.texts(css("dialog .alert")) == ["The first line has 1 syllable, and the second has 7."]
  tab.click("Cancel")
  tab.click("Next visitor")
  expect tab.is_disabled("Print")
}

test "a line that's typed with no spaces doesn't widen the printout" {
  set_time_limit(120s)
  tab = open_tab("/")
  tab.paste("First line", "Xuân,an,khang,đức,tài,như,ý,".repeat(4))
  tab.set_printing(true)
  expect tab.count(css(".sheet")) > 0 and not tab.overflows_horizontally(css(".page"))
}

test "the preview spells out the same syllables as the scroll, each with its tone mark" {
  set_time_limit(120s)
  tab = open_tab("/")
  tab.type("Main word", "Phu \u{301}c,Lộc")
  tab.set_printing(true)
  expect tab.texts(css(".preview h2")) == ["Phu\u{301}c, Lộc"]
  expect tab.texts(css(".preview .syllable")).join(" | ") == drawn(tab, picture: ".preview .scroll")
}

// Each field at great length, and then all of them, in each way that text can fail to wrap.
fn long_words() -> List<Words> {
  ["an ", "an,", "nghiêng", "_", "福", "an\n", "\n"].flat_map(part => {
    long = "Ẩn{part.repeat(60)}"
    [
      Words { word: long },
      Words { first: long },
      Words { second: long },
      Words { dedication: long },
      Words { word: long, first: long, second: "{long} an", dedication: long },
    ]
  })
}

// Her brush is so fine, and one paper so large, that it holds any of those words.
fn with_room_for(words: Words, format: Format = :scroll) -> Design {
  var design = Design { words, format, style: Style { emphasis: 2 }, smallest: 3 }
  design.add_paper(Paper(800, 1400))
  design
}

// A browser shrinks the whole printout, guides and all, to fit its widest page.
test "whatever the words, the printout is no wider than A4 inside its margins" {
  set_time_limit(5m)
  tab = open_tab("/")
  tab.resize((210 - 2 * 9) * 960 / 254, 900)
  for words in long_words() {
    load_and_print(tab, with_room_for(words))
    expect tab.count(css(".preview")) == 1 and tab.count(css(".sheet")) > 0
    expect not tab.overflows_horizontally(css("html"))
  }
}

test "a dedication of many lines leaves room for the scroll, and stays off the first sheet" {
  set_time_limit(120s)
  tab = open_tab("/")
  words = Words { word: "Phúc", dedication: "Kính tặng ông bà\n".repeat(45) }
  load_and_print(tab, with_room_for(words))
  caption = tab.bounding_box(css(".preview small"))
  expect caption.y + caption.height <= tab.bounding_boxes(css(".sheet"))[0].y
  expect tab.bounding_box(css(".preview .scroll")).height > 300.0
}

test "whatever the words, the preview's page has the scroll, the caption, the warning and the map" {
  set_time_limit(5m)
  tab = open_tab("/")
  for words in long_words() {
    load_and_print(tab, with_room_for(words))
    page = tab.bounding_box(css(".preview"))
    expect millimetres(page.height) == "255"
    expect tab.bounding_box(css(".preview .scroll")).height > page.height / 4.0
    expect tab.is_visible(css(".preview .alert")) == (words.first != words.second)
    for part in tab.bounding_boxes(css(".preview :is(.scroll, h2, p, small, .map)")) {
      expect page.y <= part.y and part.y + part.height < page.y + page.height + 0.1
    }
  }
}

fn open_strips() -> BrowserTab {
  tab = open_tab("/")
  tab.click("Layout")
  tab.click("Pair of strips")
  choose_paper(tab, "strips", "25 × 70 cm")
  tab.click("Upright")
  choose_paper(tab, "headpiece", "30 × 40 cm")
  tab
}

test "each sheet of a pair names its piece, and draws just what that piece's guide has there" {
  set_time_limit(5m)
  tab = open_strips()
  tab.click("Guides")
  wholes = Role.all.map(it => marks_in(tab, ".stage [data-piece={it.name}]"))
  expect wholes.map(it => it.size) == [0, 11, 10, 1]
  tab.click("Print")
  tab.click("Print 17 pages")
  tab.set_printing(true)
  expect tab.count(css(".preview")) == 1 and tab.count(css(".sheet")) == 16
  for i in 0..16 {
    (sheet, piece) = (".sheet:nth-child({i + 2})", 1 + i / 6)
    (x, y) = (i % 2 * 180, i % 6 / 2 * 230)
    expect tab.has_text(css("{sheet} > p:first-child"), Role.all[piece].label)
    expect tab.attribute(css("{sheet} svg"), "viewBox") == "{x} {y} 190 240"
    expect marks_in(tab, sheet) == wholes[piece].filter(
      it => it.left < x + 190 and it.right > x and it.top < y + 240 and it.bottom > y
    )
    expect tab.count(css("{sheet} [aria-label='Opening seal']")) == if piece == 1 { 1 } else { 0 }
    expect tab.count(css("{sheet} [aria-label='Name seal']")) == if piece == 2 { 1 } else { 0 }
  }

  expect tab.bounding_boxes(css(".sheet svg")).all(it => millimetres(it.width) == "190")
}

test "she can print all the guides of a pair, or one piece's alone" {
  set_time_limit(120s)
  tab = open_strips()
  for (choice, pages) in [("Guides only", 16), ("Second strip", 6), ("Headpiece", 4)] {
    tab.set_printing(false)
    tab.click("Print")
    tab.click(choice)
    tab.click("Print {pages} pages")
    tab.set_printing(true)
    headings = tab.texts(css(".sheet > p:first-child"))
    expect tab.count(css(".page")) == pages and headings.size == pages
    expect choice == "Guides only" or headings.all(it => it.contains(choice))
  }

  // Without a main word there's no headpiece, so that choice gives way to everything.
  tab.set_printing(false)
  tab.click("Words")
  tab.type("Main word", "")
  expect tab.count(css(".stage .paper")) == 2 and tab.count(css(".offer")) == 1
  tab.click("Print")
  tab.click("Print 13 pages")
  tab.set_printing(true)
  expect tab.count(css(".page")) == 13
}

test "whatever the words, a pair's preview stays on one page, and nothing is wider than A4" {
  set_time_limit(5m)
  tab = open_tab("/")
  tab.resize((210 - 2 * 9) * 960 / 254, 900)
  for part in ["an ", "an,", "_"] {
    long = "Ẩn{part.repeat(60)}"
    dedication = "Kính tặng\n".repeat(20)
    words = Words { word: long, first: long, second: "{long} an", dedication }
    load_and_print(tab, with_room_for(words, format: :strips))
    page = tab.bounding_box(css(".preview"))
    expect tab.count(css(".preview small")) == 3 and not tab.overflows_horizontally(css("html"))
    expect tab.bounding_box(css(".preview .scroll")).height > page.height / 4.0
    for box in tab.bounding_boxes(css(".preview :is(.scroll, h2, p, small, .map)")) {
      expect page.y <= box.y and box.y + box.height < page.y + page.height + 0.1
    }
  }
}
