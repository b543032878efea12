// These tests read back what her largest size does to the lists, the pictures and the printout.
import test_tabs { BrowserTab, css, open_tab }
import ./driving { choose_paper, enter, set_size }
import ./reading { are_level, captions, measured, papers_shown, sizes_listed }

with test_tabs

// The syllables that are drawn at each of these scales, and at no other, where 1 is 100 mm.
fn counts_at(tab: BrowserTab, picture: Str, scales: [Str]) -> List<Int> {
  counts = scales.map(scale => tab.count(css("{picture} .ink[transform$='scale({scale})']")))
  expect counts.sum() == tab.count(css("{picture} .ink"))
  counts
}

test "a large paper gets letters of her largest size, until she empties the field" {
  set_time_limit(120s)
  tab = open_tab("/")
  tab.click("69 × 138 cm")
  set_size(tab, "Largest size", "150")
  caption = "69 × 138 cm · word 150 mm · couplet 30 mm · dedication 15 mm"
  scales = ["1.5", "0.3", "0.15"]
  expect captions(tab) == [caption] and papers_shown(tab) == ["690 by 1380"]
  expect counts_at(tab, ".stage", scales) == [1, 14, 7]
  expect measured(tab).map(it => it.size).join(" ")
    == "150 {"30 ".repeat(14)}{"15 ".repeat(7)}30 25"

  tab.click("Print")
  tab.click("Print 25 pages")
  tab.set_printing(true)
  expect tab.count(css(".page")) == 25 and tab.texts(css(".preview small")) == [caption]
  expect counts_at(tab, ".preview", scales) == [2, 28, 14]
  expect counts_at(tab, ".sheet", scales).all(count => count > 0)

  tab.set_printing(false)
  set_size(tab, "Largest size", "")
  expect captions(tab) == ["69 × 138 cm · word 272 mm · couplet 54 mm · dedication 28 mm"]
}

test "the list and its note give the limit, and a paper that's within it doesn't change" {
  set_time_limit(120s)
  tab = open_tab("/")
  before = measured(tab)
  set_size(tab, "Largest size", "150")
  expect ["45 × 120 cm", "69 × 138 cm", "35 × 100 cm"].map(paper => sizes_listed(tab)[paper])
    == ["15–150 mm", "15–150 mm", "13–125 mm"]
  expect captions(tab)[0].starts_with("30 × 60 cm · word 103 mm")
  expect measured(tab) == before
  expect tab.is_visible(
    "Each of these keeps your margins, and needs no letters under 10 mm or over 150 mm."
  )
}

test "the best fit follows the new layouts, and each paper hangs as it did" {
  tab = open_tab("/")
  for field in ["First line", "Second line", "Dedication"] { tab.type(field, "") }
  expect captions(tab) == ["40 × 40 cm · word 147 mm"]
  set_size(tab, "Largest size", "100")
  expect captions(tab) == ["20 × 30 cm · word 60 mm"]
  for paper in ["40 × 40 cm", "60 × 40 cm", "30 × 60 cm"] {
    expect sizes_listed(tab)[paper] == "100 mm"
  }
}

test "with no main word, it's the couplet that comes down to the limit" {
  tab = open_tab("/")
  tab.type("Main word", "")
  tab.click("69 × 138 cm")
  expect captions(tab) == ["69 × 138 cm · couplet 84 mm · dedication 43 mm"]
  set_size(tab, "Largest size", "60")
  expect captions(tab) == ["69 × 138 cm · couplet 60 mm · dedication 31 mm"]
}

test "the strips and the headpiece come down to the limit too" {
  set_time_limit(120s)
  tab = open_tab("/")
  tab.click("Layout")
  tab.click("Pair of strips")
  choose_paper(tab, "strips", "69 × 138 cm")
  set_size(tab, "Largest size", "80")
  expect captions(tab) == [
    "First strip, 69 × 138 cm · couplet 80 mm · dedication 20 mm",
    "Second strip, 69 × 138 cm · couplet 80 mm · dedication 20 mm",
    "Headpiece, 30 × 20 cm · word 80 mm",
  ]

  expect counts_at(tab, ".stage", ["0.8", "0.2"]) == [14 + 1, 7]
  expect are_level(tab, 7)
  expect sizes_listed(tab, purpose: "strips")["35 × 100 cm"] == "15–61 mm"
}

test "when the limit takes away some of the word's emphasis, Layout says so" {
  tab = open_tab("/")
  for (largest, note) in [
    ("50", "The main word is about 5 times the size of the couplet."),
    ("49", "Your largest size keeps the main word under 5 times the size of the couplet."),
  ] {
    set_size(tab, "Largest size", largest)
    expect captions(tab)[0].ends_with("word {largest} mm · couplet 10 mm · dedication 10 mm")
    tab.click("Layout")
    expect tab.is_visible(note)
  }
}

test "the sketches of the arrangements aren't to scale, so the limit doesn't blank them" {
  tab = open_tab("/")
  set_size(tab, "Largest size", "5")
  enter(tab, "Smallest size", "3")
  tab.click("Layout")
  expect tab.count(css(".tiles .scroll")) == 3
}
