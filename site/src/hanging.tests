// These tests read back which way each paper is hung, when "Hang it" is on Either way.
import test_tabs { css, open_tab }
import ./driving { open_with_phrase, set_size, turn }
import ./reading { captions, fill_on, measured, paper_shown, sizes_listed, tallest_on }

with test_tabs

const to_parents = "Kính tặng cha mẹ nhân dịp xuân Đinh Mùi"

test "a paper stays upright for its larger word, though it would be fuller sideways" {
  set_time_limit(120s)
  tab = open_with_phrase("Học", to_parents)
  expect sizes_listed(tab).get("30 × 40 cm") == "10–90 mm" and fill_on(tab, "30 × 40 cm") == "69%"
  expect not sizes_listed(tab).has("40 × 30 cm")

  tab.click("30 × 40 cm")
  expect paper_shown(tab) == "300 by 400"
  expect captions(tab)[0].starts_with("30 × 40 cm · word 90 mm")
  expect tab.count(css(".stage .ink[aria-label='Học'][transform$='scale(0.9)']")) == 1

  word = measured(tab)[0]
  expect (word.name, word.centre, word.size) == ("Học", "150", "90")

  tab.set_printing(true)
  expect tab.texts(css(".sheet > p:first-child")) == [
    "A1 Row 1, column 1 · 30 × 40 cm", "B1 Row 1, column 2 · 30 × 40 cm",
    "A2 Row 2, column 1 · 30 × 40 cm", "B2 Row 2, column 2 · 30 × 40 cm",
  ]
  printed = ".sheet .ink[aria-label='Học']"
  expect 0 < tab.count(css(printed)) == tab.count(css("{printed}[transform$='scale(0.9)']"))

  tab.set_printing(false)
  tab.click("Sideways")
  expect sizes_listed(tab).get("40 × 30 cm") == "10–58 mm"
  expect captions(tab)[0].starts_with("40 × 30 cm · word 58 mm")
}

test "with a largest size, a paper hangs as it would with none" {
  set_time_limit(120s)
  tab = open_with_phrase("Học", to_parents)
  set_size(tab, "Largest size", "70")
  expect sizes_listed(tab).get("30 × 40 cm") == "10–70 mm"
  set_size(tab, "Largest size", "55")
  for paper in ["30 × 40 cm", "30 × 60 cm"] { expect sizes_listed(tab).get(paper) == "10–55 mm" }
}

test "a long dedication doesn't turn a paper to a smaller word, with a couplet or without" {
  set_time_limit(120s)
  tab = open_with_phrase(
    "Hiếu",
    "Kính tặng thầy Trần Quốc Bình nhân dịp đầu xuân năm mới an khang thịnh vượng",
  )

  expect sizes_listed(tab).get("40 × 60 cm") == "10–109 mm"
  tab.click("Words")
  tab.type("Main word", "Thọ")
  for field in ["First line", "Second line"] { tab.type(field, "") }
  papers = ["25 × 70 cm", "30 × 60 cm", "35 × 100 cm", "45 × 120 cm", "69 × 138 cm"]
  expect papers.map(paper => tallest_on(tab, paper)) == [107, 136, 164, 221, 357]
}

test "with no main word, a paper hangs the way that gives the larger couplet" {
  tab = open_tab("/")
  tab.type("Main word", "")
  tab.type("Dedication", "Thân tặng gia đình anh Nguyễn Văn Thành")
  expect sizes_listed(tab).get("30 × 40 cm") == "10–17 mm"
}

test "a paper is turned sideways for a larger word, though it would be fuller upright" {
  tab = open_tab("/")
  for field in ["First line", "Second line", "Dedication"] { tab.type(field, "") }
  papers = ["100 × 35 cm", "35 × 100 cm", "30 × 60 cm", "60 × 40 cm"]
  expect papers.map(paper => tallest_on(tab, paper)) == [134, 0, 103, 168]
  expect captions(tab) == ["40 × 40 cm · word 147 mm"]
}

test "a paper whose word is the same size both ways hangs the fuller way" {
  set_time_limit(120s)
  tab = open_tab("/")
  tab.click("Layout")
  tab.click("Between")
  expect tallest_on(tab, "60 × 40 cm") == 89 and fill_on(tab, "60 × 40 cm") == "68%"
  tab.click("Upright")
  expect tallest_on(tab, "40 × 60 cm") == 89 and fill_on(tab, "40 × 60 cm") == "63%"

  tab.click("Either way")
  turn(tab, "Couplet", "Across")
  expect tallest_on(tab, "45 × 120 cm") == 114 and fill_on(tab, "45 × 120 cm") == "40%"
  tab.click("Sideways")
  expect tallest_on(tab, "120 × 45 cm") == 114 and fill_on(tab, "120 × 45 cm") == "32%"
}

test "the sample's papers are upright, and its headpiece's are sideways" {
  tab = open_tab("/")
  either_way = sizes_listed(tab)
  expect either_way.size == 9 and either_way.get("30 × 60 cm") == "10–103 mm"
  expect paper_shown(tab) == "300 by 600"
  tab.click("Upright")
  expect sizes_listed(tab) == either_way

  tab.click("Either way")
  tab.click("Layout")
  tab.click("Pair of strips")
  papers = ["30 × 20 cm", "60 × 40 cm", "138 × 69 cm"]
  expect papers.map(paper => tallest_on(tab, paper, purpose: "headpiece")) == [88, 233, 483]
}
