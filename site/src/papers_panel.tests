import test_tabs { css, open_tab, role }
import ./driving { choose_paper, enter, open_with, open_with_word, set_size }
import ./reading {
  captions, fill_on, measured, paper_shown, papers_listed, papers_shown, sizes_listed,
}
import ./samples { as_strips }

with test_tabs

// The ink of "An" is 1.59 times as wide as its letter size. It rises 1.08 and drops 0.03, so at 99
// mm it takes 107 + 3 mm, which is all that the margins leave of 20 cm.
test "each paper is listed with its letter size and its fill" {
  tab = open_with_word("An")
  expect tab.texts(css(".papers tbody td"))[..6]
    == ["30 × 20 cm", "99 mm", "65%", "40 × 30 cm", "188 mm", "87%"]
  tab.click("Upright")
  expect tab.texts(css(".papers tbody td"))[..3] == ["20 × 30 cm", "88 mm", "47%"]
}

test "the list can be sorted by fill either way, and a row then chooses its own paper" {
  tab = open_tab("/")
  tab.click("Fill")
  papers = papers_listed(tab)
  expect papers.first() == "40 × 40 cm" and fill_on(tab, "40 × 40 cm") == "39%"
  expect papers.last() == "69 × 138 cm" and fill_on(tab, "69 × 138 cm") == "97%"
  expect paper_shown(tab) == "300 by 600"

  tab.click("Fill")
  expect papers_listed(tab)[..2] == ["69 × 138 cm", "30 × 60 cm"]
  tab.click(css(".papers tbody tr:first-child .row-link"))
  expect captions(tab) == ["69 × 138 cm · word 272 mm · couplet 54 mm · dedication 28 mm"]
}

test "a chosen paper is kept, until the best fit is asked for again" {
  tab = open_tab("/")
  expect paper_shown(tab) == "300 by 600"
  expect tab.texts(css(".too-small")) == ["Too small: 20 × 30 cm."]
  tab.click("35 × 100 cm")
  tab.type("Main word", "Lộc")
  expect paper_shown(tab) == "350 by 1000"
    and tab.texts(css(".papers [aria-current]")) == ["35 × 100 cm"]
  tab.type("Main word", "Phúc")
  tab.click("Pick the best fit for me")
  expect paper_shown(tab) == "300 by 600"
}

test "the headpiece's best fit keeps up with the strips' letters, and a smaller one can be chosen" {
  tab = open_with(as_strips)
  tab.type("Dedication", "")
  for seal in ["Opening seal", "Name seal"] { tab.click(role(:checkbox, seal)) }
  tab.click("My stall")
  enter(tab, "Smallest size", "60")
  expect papers_listed(tab, purpose: "strips") == ["35 × 100 cm", "45 × 120 cm", "69 × 138 cm"]
  choose_paper(tab, "strips", "35 × 100 cm")
  expect captions(tab)[2] == "Headpiece, 30 × 20 cm · word 88 mm"
  choose_paper(tab, "strips", "69 × 138 cm")
  expect captions(tab)[1..]
    == ["Second strip, 69 × 138 cm · couplet 108 mm", "Headpiece, 40 × 30 cm · word 147 mm"]
  choose_paper(tab, "headpiece", "30 × 20 cm")
  expect papers_shown(tab) == ["690 by 1380", "690 by 1380", "300 by 200"]
  tab.click("Upright")
  expect papers_shown(tab) == ["690 by 1380", "690 by 1380", "200 by 300"]
}

test "the list and its note give the limit, and a paper that's within it doesn't change" {
  set_time_limit(120s)
  tab = open_tab("/")
  before = measured(tab)
  set_size(tab, "Largest size", "150")
  expect ["45 × 120 cm", "69 × 138 cm", "35 × 100 cm"].map(paper => sizes_listed(tab)[paper])
    == ["15–150 mm", "15–150 mm", "13–125 mm"]
  expect captions(tab)[0].starts_with("30 × 60 cm · word 103 mm")
  expect measured(tab) == before
  expect tab.is_visible(
    "Each of these keeps your margins, and needs no letters under 10 mm or over 150 mm."
  )
}

test "the best fit follows the new layouts, and each paper hangs as it did" {
  tab = open_tab("/")
  for field in ["First line", "Second line", "Dedication"] { tab.type(field, "") }
  expect captions(tab) == ["40 × 40 cm · word 147 mm"]
  set_size(tab, "Largest size", "100")
  expect captions(tab) == ["20 × 30 cm · word 60 mm"]
  for paper in ["40 × 40 cm", "60 × 40 cm", "30 × 60 cm"] {
    expect sizes_listed(tab)[paper] == "100 mm"
  }
}
