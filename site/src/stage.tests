import test_tabs { css, open_tab, role }
import ./design { Design, Words }
import ./driving { enter, open_with, open_with_word }
import ./papers { Paper }
import ./reading { pages_printed, paper_shown, papers_listed, papers_shown }
import ./samples { as_strips }

with test_tabs

test "the caption and the paper's row give the size of each part" {
  tab = open_with_word("An")
  tab.type("Second line", "an")
  tab.type("Dedication", "an")
  tab.click("40 × 40 cm")
  tab.click("My stall")
  enter(tab, "Sides", "120")
  enter(tab, "Smallest size", "12")
  expect tab.texts(css(".caption"))
    == ["40 × 40 cm · word 100 mm · couplet 20 mm · dedication 12 mm"]
  expect tab.texts(css(".papers tr:has([aria-current]) td"))[..2] == ["40 × 40 cm", "12–100 mm"]
}

fn needs(size: Str) -> Text {
  "With your margins and your smallest brush, it needs {size}."
}

test "a sheet of up to 3 m is offered to cut, and no longer one" {
  set_time_limit(120s)
  tab = open_tab("/")
  tab.type("First line", "khang")
  tab.paste("First line", " khang".repeat(152))
  expect tab.is_visible(needs("17.6 × 299.4 cm"))
  expect tab.texts(css(".apology button")) == ["Cut a sheet of 18 × 300 cm"]

  tab.paste("First line", " khang")
  expect tab.is_visible(needs("17.6 × 301.2 cm")) and tab.count(css(".apology button")) == 0
}

test "a sheet that's cut may hang either way, and stays in her stock, in order of size" {
  set_time_limit(120s)
  tab = open_tab("/")
  tab.click("Sideways")
  tab.type("First line", "khang")
  tab.paste("First line", " khang".repeat(79))
  tab.click("Cut a sheet of 18 × 168 cm")
  expect tab.texts(css("[aria-label='Hang it'] [aria-pressed=true]")) == ["Either way"]
  expect tab.texts(css(".papers tbody td")) == ["18 × 168 cm", "10–50 mm", "96%"]

  tab.click("Next visitor")
  tab.reload()
  tab.click("My stall")
  stock = tab.texts(css(".stock li"))
  expect stock.size == 11 and stock[5..8] == ["40 × 60 cm", "18 × 168 cm", "35 × 100 cm"]
}

test "with no paper left, the page says so, and the sheet that's cut is her only one" {
  set_time_limit(120s)
  tab = open_tab("/")
  tab.click("My stall")
  for paper in tab.texts(css(".stock li")) { tab.click("Remove {paper}") }
  expect tab.is_visible("There's no paper left. Add a size below.")
  expect tab.is_visible("No paper to suggest yet.") and tab.is_disabled("Print")
  expect tab.is_visible(needs("17.6 × 36.6 cm"))

  tab.click("Cut a sheet of 18 × 37 cm")
  expect tab.texts(css(".stock li")) == ["18 × 37 cm"]
  expect tab.texts(css(".papers tbody td")) == ["18 × 37 cm", "10–51 mm", "97%"]
}

test "when nothing fits, nothing is suggested, and a sheet can be cut" {
  set_time_limit(120s)
  tab = open_tab("/")
  tab.type("First line", "khang ".repeat(80))
  expect tab.is_visible("None of your papers holds all of this")
    and tab.count(css(".row-link")) == 0
  tab.click(css(".apology button"))
  expect tab.count(css(".row-link")) == 1 and tab.count(css(".stage .ink")) == 95
}

test "strips with no paper aren't printed, until the size that's offered is cut" {
  set_time_limit(120s)
  wide = Words { ..as_strips.words, first: "Nghiêng", second: "Thương" }
  for (words, smallest, cut, pages) in [
    (as_strips.words, 40, "41 × 57 cm", 1 + 9 + 9 + 2),
    (wide, 50, "56 × 56 cm", 1 + 12 + 12 + 2),
  ] {
    tab = open_with(Design { ..as_strips, words, smallest, stock: [Paper(200, 300)] })
    expect tab.texts(css(".apology h2")) == ["The strips have no paper"]
    expect tab.is_disabled("Print") and pages_printed(tab) == 0
    tab.click("Cut two strips of {cut}")
    expect papers_listed(tab, purpose: "strips") == [cut] and papers_shown(tab).size == 3
    expect tab.is_enabled("Print") and pages_printed(tab) == pages
    tab.close()
  }
}

test "a headpiece with no paper stops the strips from printing too, and has its own size to cut" {
  set_time_limit(120s)
  tab = open_with(Design { ..as_strips, stock: [Paper(250, 700)], hanging: :upright })
  tab.type("Main word", "khang ".repeat(8))
  expect tab.texts(css(".apology h2")) == ["The headpiece has no paper"]
  expect tab.is_disabled("Print") and pages_printed(tab) == 0
  tab.click("Cut a sheet of 11 × 32 cm")
  expect papers_shown(tab) == ["250 by 700", "250 by 700", "320 by 110"]
  tab.click("My stall")
  enter(tab, "Smallest size", "200")
  expect tab.texts(css(".apology h2")) == ["The strips have no paper", "The headpiece has no paper"]
}

test "with no words, the page asks for one" {
  tab = open_with_word(" ")
  expect tab.is_visible("Which word would the visitor like?") and tab.count(css(".row-link")) == 0
}

test "when the words outgrow the chosen paper, the page says so and shows one that fits" {
  tab = open_tab("/")
  tab.click("30 × 40 cm")
  tab.type("First line", "khang ".repeat(14))
  expect tab.texts(css(".stage .alert"))
    == ["This doesn't fit the 30 × 40 cm that you chose, so it's shown on 25 × 70 cm."]
  expect paper_shown(tab) == "250 by 700"
  tab.type("First line", "khang")
  expect paper_shown(tab) == "300 by 400" and tab.count(css(".stage .alert")) == 0
}

test "each piece goes back to its own best fit, and says when it outgrows its chosen paper" {
  tab = open_with(Design {
    ..as_strips,
    strips_paper: Paper(200, 300),
    headpiece_paper: Paper(400, 400),
  })

  tab.click("Sideways")
  tab.type("First line", "khang ".repeat(14))
  expect tab.texts(css(".stage .alert"))
    == ["The strips don't fit the 20 × 30 cm that you chose, so they're shown on 25 × 70 cm."]
  tab.click(css("[aria-label='For the strips'] [role=switch]"))
  expect tab.count(css(".stage .alert")) == 0
  expect papers_shown(tab) == ["250 by 700", "250 by 700", "400 by 400"]
}
