import test_tabs { css, open_tab, role }
import ./driving { enter, open_with, open_with_word }
import ./reading { Measured, are_level, captions, measured, piece_shown }
import ./samples { hung_pair }

with test_tabs

test "the measurements say where the word and each seal go" {
  tab = open_with_word("An")
  tab.click("40 × 40 cm")
  tab.click("Studio seal")
  tab.click("My stall")
  enter(tab, "Sides", "120")
  enter(tab, "Studio, round", "31")
  tab.click(role(:tab, "Measurements"))

  // The word is 111 mm high, and the gap is 20 + 30. With the seal, that leaves 59 above and below.
  expect tab.texts(css(".measurements td"))
    == ["An", "199.5", "217", "100", "Studio seal", "263.5", "301", "31"]
  tab.click("Guides")
  expect tab.attribute(css(".stage .baseline"), "d") == "M120 217h159"
  expect tab.attribute(css(".stage .margin"), "d") == "M120 50H280V360H120Z"
  expect tab.attribute(css(".stage .centre"), "d") == "M200 0v400"
  expect tab.texts(css(".stage .tile text")) == ["A", "1", "B", "C", "2"]
  expect tab.count(css(".stage .tile rect")) == 6
}

test "a long composition has a measurement for every syllable" {
  set_time_limit(5m)
  tab = open_tab("/")
  tab.type("Dedication", "an ".repeat(120))
  tab.click(role(:tab, "Measurements"))
  expect tab.count(css(".measurements tbody tr")) == 1 + 14 + 120 + 2
}

// At 39 mm "khang" is 107 wide, and the dedication takes 15 + 26 on each side, of the 190 there
// are.
test "Guides and Measurements name each piece, and measure from its own edges" {
  set_time_limit(120s)
  tab = open_with(hung_pair)
  verse = measured(tab, piece: "first_strip")[..7] + measured(tab, piece: "second_strip")[..7]
  expect verse.all(it => it.centre is "124.5" | "125" and it.size == "39") and are_level(tab, 7)
  expect measured(tab, piece: "headpiece")
    == [Measured { name: "Phúc", centre: "150", baseline: "251", size: "103" }]
  expect tab.texts(css(".measurements h3"))
    == ["First strip, 25 × 70 cm", "Second strip, 25 × 70 cm", "Headpiece, 30 × 40 cm"]
  expect captions(tab)[1..] == [
    "Second strip, 25 × 70 cm · couplet 39 mm · dedication 10 mm",
    "Headpiece, 30 × 40 cm · word 103 mm",
  ]

  tab.click("Guides")
  expect tab.texts(css(".stage .title")) == ["First strip", "Second strip", "Headpiece"]
  expect tab.attribute(css("{piece_shown("second_strip")} .margin"), "d") == "M30 50H220V660H30Z"
  papers = tab.bounding_boxes(css(".stage .paper"))
  for name in tab.bounding_boxes(css(".stage .map text")) {
    expect not papers.any(it => it.overlaps(name))
  }
}
