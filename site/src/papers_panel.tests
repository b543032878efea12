import test_tabs { css, open_tab, role }
import ./design { Design, Words }
import ./driving { choose_paper, enter, open_with, open_with_word }
import ./papers { Paper }
import ./reading { captions, fill_on, pages_printed, paper_shown, papers_listed, papers_shown }

with test_tabs

// The ink of "An" is 1.59 times as wide as its letter size. It rises 1.08 and drops 0.03, so at 99
// mm it takes 107 + 3 mm, which is all that the margins leave of 20 cm.
test "each paper is listed with its letter size and its fill" {
  tab = open_with_word("An")
  expect tab.texts(css(".papers tbody td"))[..6]
    == ["30 × 20 cm", "99 mm", "65%", "40 × 30 cm", "188 mm", "87%"]
  tab.click("Upright")
  expect tab.texts(css(".papers tbody td"))[..3] == ["20 × 30 cm", "88 mm", "47%"]
}

test "the list can be sorted by fill either way, and a row then chooses its own paper" {
  tab = open_tab("/")
  tab.click("Fill")
  papers = papers_listed(tab)
  expect papers.first() == "40 × 40 cm" and fill_on(tab, "40 × 40 cm") == "39%"
  expect papers.last() == "69 × 138 cm" and fill_on(tab, "69 × 138 cm") == "97%"
  expect paper_shown(tab) == "300 by 600"

  tab.click("Fill")
  expect papers_listed(tab)[..2] == ["69 × 138 cm", "30 × 60 cm"]
  tab.click(css(".papers tbody tr:first-child .row-link"))
  expect captions(tab) == ["69 × 138 cm · word 272 mm · couplet 54 mm · dedication 28 mm"]
}

test "a chosen paper is kept, until the best fit is asked for again" {
  tab = open_tab("/")
  expect paper_shown(tab) == "300 by 600"
  expect tab.texts(css(".too-small")) == ["Too small: 20 × 30 cm."]
  tab.click("35 × 100 cm")
  tab.type("Main word", "Lộc")
  expect paper_shown(tab) == "350 by 1000"
    and tab.texts(css(".papers [aria-current]")) == ["35 × 100 cm"]
  tab.type("Main word", "Phúc")
  tab.click("Pick the best fit for me")
  expect paper_shown(tab) == "300 by 600"
}

test "when the words outgrow the chosen paper, the page says so and shows one that fits" {
  tab = open_tab("/")
  tab.click("30 × 40 cm")
  tab.type("First line", "khang ".repeat(14))
  expect tab.texts(css(".stage .alert"))
    == ["This doesn't fit the 30 × 40 cm that you chose, so it's shown on 25 × 70 cm."]
  expect paper_shown(tab) == "250 by 700"
  tab.type("First line", "khang")
  expect paper_shown(tab) == "300 by 400" and tab.count(css(".stage .alert")) == 0
}

test "when nothing fits, nothing is suggested, and a sheet can be cut" {
  set_time_limit(120s)
  tab = open_tab("/")
  tab.type("First line", "khang ".repeat(80))
  expect tab.is_visible("None of your papers holds all of this")
    and tab.count(css(".row-link")) == 0
  tab.click(css(".apology button"))
  expect tab.count(css(".row-link")) == 1 and tab.count(css(".stage .ink")) == 95
}

test "with no words, the page asks for one" {
  tab = open_with_word(" ")
  expect tab.is_visible("Which word would the visitor like?") and tab.count(css(".row-link")) == 0
}

const pair = Design { format: :strips }

test "the headpiece's best fit keeps up with the strips' letters, and a smaller one can be chosen" {
  tab = open_with(pair)
  tab.type("Dedication", "")
  for seal in ["Opening seal", "Name seal"] { tab.click(role(:checkbox, seal)) }
  tab.click("My stall")
  enter(tab, "Smallest size", "60")
  expect papers_listed(tab, purpose: "strips") == ["35 × 100 cm", "45 × 120 cm", "69 × 138 cm"]
  choose_paper(tab, "strips", "35 × 100 cm")
  expect captions(tab)[2] == "Headpiece, 30 × 20 cm · word 88 mm"
  choose_paper(tab, "strips", "69 × 138 cm")
  expect captions(tab)[1..]
    == ["Second strip, 69 × 138 cm · couplet 108 mm", "Headpiece, 40 × 30 cm · word 147 mm"]
  choose_paper(tab, "headpiece", "30 × 20 cm")
  expect papers_shown(tab) == ["690 by 1380", "690 by 1380", "300 by 200"]
  tab.click("Upright")
  expect papers_shown(tab) == ["690 by 1380", "690 by 1380", "200 by 300"]
}

test "each piece goes back to its own best fit, and says when it outgrows its chosen paper" {
  tab = open_with(Design {
    ..pair,
    strips_paper: Paper(200, 300),
    headpiece_paper: Paper(400, 400),
  })

  tab.click("Sideways")
  tab.type("First line", "khang ".repeat(14))
  expect tab.texts(css(".stage .alert"))
    == ["The strips don't fit the 20 × 30 cm that you chose, so they're shown on 25 × 70 cm."]
  tab.click(css("[aria-label='For the strips'] [role=switch]"))
  expect tab.count(css(".stage .alert")) == 0
  expect papers_shown(tab) == ["250 by 700", "250 by 700", "400 by 400"]
}

test "strips with no paper aren't printed, until the size that's offered is cut" {
  set_time_limit(120s)
  wide = Words { ..pair.words, first: "Nghiêng", second: "Thương" }
  for (words, smallest, cut, pages) in [
    (pair.words, 40, "41 × 57 cm", 1 + 9 + 9 + 2),
    (wide, 50, "56 × 56 cm", 1 + 12 + 12 + 2),
  ] {
    tab = open_with(Design { ..pair, words, smallest, stock: [Paper(200, 300)] })
    expect tab.texts(css(".apology h2")) == ["The strips have no paper"]
    expect tab.is_disabled("Print") and pages_printed(tab) == 0
    tab.click("Cut two strips of {cut}")
    expect papers_listed(tab, purpose: "strips") == [cut] and papers_shown(tab).size == 3
    expect tab.is_enabled("Print") and pages_printed(tab) == pages
    tab.close()
  }
}

test "a headpiece with no paper stops the strips from printing too, and has its own size to cut" {
  set_time_limit(120s)
  tab = open_with(Design { ..pair, stock: [Paper(250, 700)], hanging: :upright })
  tab.type("Main word", "khang ".repeat(8))
  expect tab.texts(css(".apology h2")) == ["The headpiece has no paper"]
  expect tab.is_disabled("Print") and pages_printed(tab) == 0
  tab.click("Cut a sheet of 11 × 32 cm")
  expect papers_shown(tab) == ["250 by 700", "250 by 700", "320 by 110"]
  tab.click("My stall")
  enter(tab, "Smallest size", "200")
  expect tab.texts(css(".apology h2")) == ["The strips have no paper", "The headpiece has no paper"]
}
