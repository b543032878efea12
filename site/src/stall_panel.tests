import test_tabs { BrowserTab, css, open_tab, role }
import ./driving { enter, open_with_word }
import ./reading { paper_shown }

with test_tabs

fn first_row(tab: BrowserTab) -> List<Text> { tab.texts(css(".papers tbody td"))[..2] }

test "a larger brush rules out the papers that would need smaller letters" {
  tab = open_with_word("An")
  tab.click("My stall")
  enter(tab, "Smallest size", "99")
  expect first_row(tab) == ["30 × 20 cm", "99 mm"]
  enter(tab, "Smallest size", "100")
  expect first_row(tab) == ["40 × 30 cm", "188 mm"]
  expect tab.texts(css(".too-small")) == ["Too small: 20 × 30 cm."]
}

test "each margin is kept on its own side" {
  tab = open_with_word("An")
  tab.click("40 × 40 cm")
  tab.click("My stall")
  enter(tab, "Sides", "120")
  enter(tab, "Top", "200")
  enter(tab, "Bottom", "9")

  // At 100 mm the word is 159 by 111 mm, in a space of 160 by 191.
  expect tab.attribute(css(".stage .ink"), "transform") == "translate(120 348) scale(1)"
}

test "a size that makes no sense is refused, and the old one stays" {
  tab = open_with_word("An")
  tab.click("My stall")
  for typed in ["0", "-4", "abc", "", "99999"] { enter(tab, "Smallest size", typed) }
  for typed in ["-1", "501", "2.5"] { enter(tab, "Top", typed) }
  expect tab.is_visible("Each of these keeps your margins, and needs no letters under 10 mm.")
  expect first_row(tab) == ["30 × 20 cm", "99 mm"]
}

test "a refused number is answered with its range, and both ends of that range are taken" {
  set_time_limit(120s)
  tab = open_with_word("An")
  tab.click("My stall")
  for (field, least, most) in [
    ("Smallest size", 3, 200), ("Top", 0, 500), ("Bottom", 0, 500), ("Sides", 0, 500),
    ("Opening, oval", 5, 150), ("Name, square", 5, 150), ("Studio, round", 5, 150),
  ] {
    before = tab.value(field)
    for typed in ["{least - 1}", "{most + 1}", "abc", "7.5", "", "9".repeat(30)] {
      enter(tab, field, typed)
      expect tab.texts(css(".controls [role=alert]"))
        == ["{field}: use a whole number from {least} to {most} mm. It's still {before} mm."]
      expect tab.value(field) == before
    }

    for number in [least, most] {
      enter(tab, field, "{number}")
      expect tab.value(field) == "{number}" and tab.count(css(".controls [role=alert]")) == 0
    }
  }
}

test "a number may have spaces around it, or another keyboard's digits" {
  tab = open_with_word("An")
  tab.click("My stall")
  for (typed, read) in [(" 61 ", "61"), ("６２", "62"), ("٦٣", "63")] {
    enter(tab, "Top", typed)
    expect tab.value("Top") == read
  }
}

test "a paper is added once, whichever way round it's given" {
  tab = open_with_word("An")
  tab.click("My stall")
  for (width, length) in [("21", "14.8"), ("14.8", "21")] {
    tab.type("Width", width)
    enter(tab, "Length", length)
  }

  expect tab.count(css(".stock li")) == 11 and first_row(tab) == ["14.8 × 21 cm", "55 mm"]
}

test "a paper with a side that's missing or tiny isn't added" {
  tab = open_tab("/")
  tab.click("My stall")
  enter(tab, "Width", "30")
  expect tab.is_visible("Give both sides, each from 5 to 300 cm.")
  enter(tab, "Length", "4.9")
  expect tab.count(css(".stock li")) == 10 and tab.count(css(".danger")) == 1
}

test "removing the chosen paper goes back to the best fit" {
  tab = open_tab("/")
  tab.click("35 × 100 cm")
  tab.click("My stall")
  tab.click("Remove 35 × 100 cm")
  expect paper_shown(tab) == "300 by 600" and tab.is_checked("Pick the best fit for me")
}

test "each seal's space is drawn at the size that she gives it" {
  tab = open_tab("/")
  tab.click(role(:checkbox, "Studio seal"))
  tab.click("My stall")
  enter(tab, "Opening, oval", "42")
  enter(tab, "Name, square", "33")
  enter(tab, "Studio, round", "16")

  // An outline runs along the middle of a 1 mm line, so it's 1 mm smaller than its seal.
  for (seal, width, height) in [
    ("Opening", "20", "41"), ("Name", "32", "32"), ("Studio", "15", "15"),
  ] {
    outline = css(".stage [aria-label='{seal} seal'] rect:first-child")
    expect tab.attribute(outline, "width") == width and tab.attribute(outline, "height") == height
  }
}

test "the largest size may be emptied, and is otherwise refused outside its range" {
  set_time_limit(120s)
  tab = open_with_word("An")
  tab.click("My stall")
  for (kept, still) in [
    ("", "There's still no limit."),
    ("3", "It's still 3 mm."),
    ("1000", "It's still 1000 mm."),
  ] {
    enter(tab, "Largest size", kept)
    expect tab.count(css(".controls [role=alert]")) == 0
    for typed in ["0", "2", "1001", "150.5", "abc", "9".repeat(30)] {
      enter(tab, "Largest size", typed)
      expect tab.texts(css(".controls [role=alert]"))
        == ["Largest size: use a whole number from 3 to 1000 mm. {still}"]
      expect tab.value("Largest size") == kept
    }
  }

  enter(tab, "Largest size", " ")
  expect tab.value("Largest size") == "" and tab.count(css(".controls [role=alert]")) == 0
  expect tab.is_visible("Each of these keeps your margins, and needs no letters under 10 mm.")
}

test "while her largest size is under her smallest, the page says so and offers nothing" {
  set_time_limit(120s)
  tab = open_tab("/")
  for format in ["One scroll", "Pair of strips"] {
    tab.click("Layout")
    tab.click(format)
    tab.click("My stall")
    enter(tab, "Largest size", "9")
    expect tab.texts(css(".apology > *")) == [
      "Your largest size is under your smallest",
      "No letter can be at least 10 mm and at most 9 mm. Change one of them in My stall.",
    ]

    expect tab.count(css(".row-link")) == 0 and tab.is_disabled("Print")
    enter(tab, "Largest size", "10")
    expect first_row(tab)[1] == "10 mm" and tab.is_enabled("Print")
  }
}
