import test_tabs { BrowserTab, css, open_tab, role }
import unicode
import ./design { Design }
import ./driving { open_with_word }
import ./measuring { measure_line }
import ./proposal { Proposal }
import ./reading { measured }

with test_tabs

test "each letter and accent is drawn where it was measured, on the scroll and in print" {
  set_time_limit(120s)
  tab = open_with_word("Đượmẫ")
  chars = "Đu\u{31b}o\u{31b}\u{323}ma\u{302}\u{303}".char_list()
  for picture in [".stage", ".preview .scroll", ".sheet:nth-child(2)"] {
    tab.set_printing(picture != ".stage")
    expect tab.count(css("{picture} .ink path")) == chars.size
    for i, sign in brush.signs("Đượmẫ") {
      path = css("{picture} .ink path:nth-child({i + 1})")
      expect tab.attribute(path, "d") == glyphs[chars[i]].path
      expect tab.attribute(path, "transform") == "translate({sign.x} {-sign.y})"
    }
  }
}

test "the graves of gia đình Vì are drawn over each i, on screen and in print" {
  set_time_limit(120s)
  tab = open_with_word("gia đình Vì")
  for picture in [".stage", ".sheet"] {
    tab.set_printing(picture == ".sheet")
    for syllable in ["đình", "Vì"] {
      [consonant, vowel, grave, ..] = tab.bounding_boxes(
        css("{picture} .ink[aria-label='{syllable}'] path")
      ) else {
        panic("it's drawn")
      }

      middle = grave.x + grave.width / 2.0
      expect vowel.x < middle < vowel.x + vowel.width and grave.y + grave.height < vowel.y
      expect consonant.x + consonant.width < middle
    }
  }
}

test "a character that the alphabet lacks is set in type, with its accent" {
  tab = open_with_word("福 ça")
  expect tab.texts(css(".stage .ink text")) == ["福", "ç"]
  expect tab.attribute(css(".stage .ink:first-child text"), "textLength") == "100"
}

test "each seal is drawn, and listed, in the space that the layout keeps for it" {
  var design = Design {}
  design.studio_seal.is_used = true
  areas = Proposal(design).pieces()[0].layout.areas
  tab = open_tab("/")
  tab.click(role(:checkbox, "Studio seal"))
  for (name, area) in [("Opening", areas.opening), ("Name", areas.name), ("Studio", areas.studio)] {
    tab.click(role(:tab, "Scroll"))
    outline = css(".stage [aria-label='{name} seal'] rect:first-child")
    expect tab.attribute(outline, "x") == "{area.x}.5"
      and tab.attribute(outline, "y") == "{area.y}.5"

    rows = measured(tab)
    row = rows.first_where(it => it.name == "{name} seal") else panic("it's listed")
    expect row.centre.to_float() == F64(2 * area.x + area.width) / 2.0
    expect row.baseline == "{area.y + area.height}"
  }
}

test "a Đức that's pasted with the look-alike letter Eth is brushed just like any other" {
  (pasted, typed) = (measure_line("\u{d0}ức")[0], measure_line("Đức")[0])
  expect (pasted.width, pasted.rise, pasted.drop) == (typed.width, typed.rise, typed.drop)
}

// A capital is 0.65 of the font's size in Liberation Serif, and a little more in most serif fonts.
fn capital_height(tab: BrowserTab, text: Str) -> F64 {
  0.65 * (tab.attribute(css(text), "font-size")?.to_float() else panic("it has a size"))
}

test "the capital of a foreign visitor's name is as tall as the other capitals" {
  expect capital_height(open_with_word("Łucja"), ".stage .ink text") >= 100.0
}

test "each Latin, Greek and Cyrillic capital is drawn as tall as its cell's size, and has the room" {
  set_time_limit(5m)
  tab = open_with_word("")
  for code in 0..0x2000 {
    capital = Char(code)
    if not unicode.is_upper(capital) or unicode.script(capital) is not :latin | :greek | :cyrillic {
      continue
    }

    expect measure_line("{capital}")[0].rise >= 100
    if brush.signs("{capital}")[0].form is :brushed(letter) {
      expect glyphs[letter].bounds.top >= 100 and glyphs[letter].bounds.bottom <= 2
    } else {
      tab.type("Main word", "{capital}")
      expect capital_height(tab, ".stage .ink text") >= 100.0
    }
  }
}
