import test_tabs { css, open_tab }
import ./reading { open_with_word, paper_shown }

with test_tabs

// The ink of "An" is 1.59 times as wide as its letter size. It rises 1.08 and drops 0.03, so at 99
// mm it takes 107 + 3 mm, which is all that the margins leave of 20 cm.
test "each paper is listed with its letter size and its fill" {
  tab = open_with_word("An")
  expect tab.texts(css(".papers tbody td"))[..6]
    == ["30 × 20 cm", "99 mm", "65%", "40 × 30 cm", "188 mm", "87%"]
  tab.click("Upright")
  expect tab.texts(css(".papers tbody td"))[..3] == ["20 × 30 cm", "88 mm", "47%"]
}

test "a chosen paper is kept, until the best fit is asked for again" {
  tab = open_tab("/")
  expect paper_shown(tab) == "300 by 600"
  expect tab.texts(css(".too-small")) == ["Too small: 20 × 30 cm."]
  tab.click("35 × 100 cm")
  tab.type("Main word", "Lộc")
  expect paper_shown(tab) == "350 by 1000"
    and tab.texts(css(".papers [aria-current]")) == ["35 × 100 cm"]
  tab.type("Main word", "Phúc")
  tab.click("Pick the best fit for me")
  expect paper_shown(tab) == "300 by 600"
}

test "when the words outgrow the chosen paper, the page says so and shows one that fits" {
  tab = open_tab("/")
  tab.click("30 × 40 cm")
  tab.type("First line", "khang ".repeat(14))
  expect tab.texts(css(".stage .alert"))
    == ["This doesn't fit the 30 × 40 cm that you chose, so it's shown on 25 × 70 cm."]
  expect paper_shown(tab) == "250 by 700"
  tab.type("First line", "khang")
  expect paper_shown(tab) == "300 by 400" and tab.count(css(".stage .alert")) == 0
}

test "when nothing fits, nothing is suggested, and a sheet can be cut" {
  set_time_limit(120s)
  tab = open_tab("/")
  tab.type("First line", "khang ".repeat(80))
  expect tab.is_visible("None of your papers holds all of this")
    and tab.count(css(".row-link")) == 0
  tab.click(css(".apology button"))
  expect tab.count(css(".row-link")) == 1 and tab.count(css(".stage .ink")) == 95
}

test "with no words, the page asks for one" {
  tab = open_with_word(" ")
  expect tab.is_visible("Which word would the visitor like?") and tab.count(css(".row-link")) == 0
}
