import test_tabs { css, open_tab }
import ./arrangement { Style }
import ./driving { open_with_phrase, set_size, turn }
import ./geometry { Area }
import ./reading {
  captions, counts_at, measured, paper_shown, papers_shown, sizes_listed, tallest_on,
}
import ./samples { plain, usual_margins, wishes }
import ./script { Seals }

test "a lone word grows until it meets the side margins, and is centred between the others" {
  script = Script { word: plain("Phúc"), smallest: 10 }
  layout =
    fit_scroll(script, usual_margins, Extent { width: 300, height: 400 }) else panic("it fits")
  expect layout.cells().map(cell => cell.size) == [120]
  expect layout.areas.word == Area { x: 30, y: 133, width: 240, height: 144 }
}

test "a paper that's one millimetre short either way is refused" {
  script = Script { word: plain("Phúc"), smallest: 10 }
  expect least_paper(script, usual_margins) == Extent { width: 80, height: 102 }
  expect fit_scroll(script, usual_margins, Extent { width: 80, height: 102 }) is not none
  expect fit_scroll(script, usual_margins, Extent { width: 79, height: 999 }) is none
  expect fit_scroll(script, usual_margins, Extent { width: 999, height: 101 }) is none
}

fn whole_script(style: Style) -> Script {
  Script {
    word: plain("Bình An"),
    first: plain("Xuân an khang đức tài như ý"),
    second: plain("Niên thịnh vượng"),
    dedication: [plain("Kính tặng ông bà và cả gia đình")],
    seals: Seals { name: Extent { width: 20, height: 20 } },
    style,
    smallest: 9,
  }
}

// The word is 45 mm, and 90 + 17 + 45 by 54. A column has seven cells of 11 mm, with gaps of 2. The
// dedication wraps to two such lines, and the gaps between the parts are 9.
test "the least paper for a whole scroll is just the sum of its parts and her margins" {
  expect least_paper(whole_script(Style {}), usual_margins)
    == Extent { width: 30 + 152 + 30, height: 50 + 54 + 9 + 89 + 9 + 24 + 40 }
}

test "on the least paper, the small letters stop at her brush and the word keeps its emphasis" (
  style: Style,
) {
  script = whole_script(style)
  passages = (fit_scroll(script, usual_margins, least_paper(script, usual_margins))
    else panic("it fits")).passages
  expect passages.first.cells[0].size == 9 and passages.dedication.cells[0].size == 9
  expect passages.word.cells[0].size / 9 == style.emphasis
}

test "on a large paper, the writing nearly reaches the margins one way" (style: Style) {
  layout = fit_scroll(whole_script(style), usual_margins, Extent { width: 1060, height: 1090 })
    else panic("it fits")
  expect 950 <= max(layout.content.width, layout.content.height) <= 1000
}

test "a vacancy is just where the missing syllable would go" (style: Style) {
  full = Script { first: plain("an khang"), second: plain("an khang"), style, smallest: 10 }
  paper = Extent { width: 400, height: 400 }
  cells = fit_scroll(full, usual_margins, paper)?.cells() else []
  expect fit_scroll(Script { ..full, first: plain("an") }, usual_margins, paper)?.vacancies
    == some([cells[1].area])
  expect fit_scroll(Script { ..full, second: plain("an") }, usual_margins, paper)?.vacancies
    == some([cells[3].area])
}

const large = Extent { width: 1060, height: 1090 }

fn sizes_on(paper: Extent, script: Script) -> List<Int> {
  passages = fit_scroll(script, usual_margins, paper)?.passages else return []
  [passages.word, passages.first, passages.dedication].filter_map(it => it.cells.first()?.size)
}

test "a word that's brought down to her largest size is still centred between the margins" {
  script = Script { word: plain("Phúc"), smallest: 10, largest: 100 }
  expect fit_scroll(script, usual_margins, Extent { width: 300, height: 400 })?.areas.word
    == Area { x: 50, y: 145, width: 200, height: 120 }
}

test "whichever part has the tallest letters comes down to the limit, and the rest in proportion" {
  script = Script { ..whole_script(Style {}), largest: 60 }
  expect sizes_on(large, script) == [60, 12, 9]
  expect sizes_on(large, Script { ..script, word: [] }) == [60, 31]
  expect sizes_on(large, Script { ..script, word: [], first: [], second: [] }) == [60]
}

test "under a tight limit the word gives up its emphasis, and no letter is too small" {
  script = whole_script(Style {})
  expect sizes_on(large, Script { ..script, largest: 44 }) == [44, 9, 9]
  expect sizes_on(large, Script { ..script, largest: 9 }) == [9, 9, 9]
  expect fit_scroll(Script { ..script, largest: 8 }, usual_margins, large) is none
}

// At 38 mm the dedication takes two columns, 108 wide in all, and the scroll 330 of the 340 between
// the margins. At 39 it would take 341.
test "where a dedication would cross the margins at the limit, its lines are lengthened" {
  script = Script {
    first: plain("an ".repeat(7)),
    dedication: [plain("khang ".repeat(40))],
    style: Style { dedication: :downward },
    smallest: 10,
  }

  paper = Extent { width: 400, height: 700 }
  expect [none, 16, 15].map(largest => sizes_on(paper, Script { ..script, largest })[0])
    == [38, 16, 15]
  expect not paper.holds(
    scroll_needed(script, usual_margins, draft_scroll(script, 75).sizes(script.seals), 75)
  )
}

test "letters within the limit are left alone, and taller ones come down to just that size" (
  style: Style,
  parts: u8,
  over: u8,
) {
  var script = whole_script(style)
  if parts % 3 > 0 { script.word = [] }
  if parts % 3 > 1 { (script.first, script.second) = ([], []) }
  tallest = sizes_on(large, script)[0]
  for largest in [9 + Int(over), tallest - 1, tallest] {
    limited = Script { ..script, largest }
    expect sizes_on(large, limited).max() == min(tallest, largest)
    if tallest <= largest {
      expect fit_scroll(limited, usual_margins, large) == fit_scroll(script, usual_margins, large)
    }
  }
}

// Columns of 5 and 35 mm, with a gap of 6, stand 10 from the middle. Two of 35 would need 232.
test "a scroll's columns are uneven if nothing else would fit" {
  script = Script {
    dedication: [plain("ý nghiêng nghiêng")],
    style: Style { dedication: :downward },
    smallest: 10,
  }

  expect fit_scroll(script, usual_margins, Extent {
    width: 172,
    height: 116,
  })?.areas.dedication.width == 46

  expect fit_scroll(script, usual_margins, Extent { width: 171, height: 116 }) is none
}

// The rest read the page back.

test "a paper is listed if a downward dedication fits it in one column" with test_tabs {
  tab = open_with_phrase("Đức", "Kính tặng cha mẹ nhân dịp xuân Đinh Mùi")
  turn(tab, "Dedication", "Downward")
  expect tallest_on(tab, "25 × 70 cm") >= 59
  set_size(tab, "Smallest size", "11")
  expect tallest_on(tab, "25 × 70 cm") >= 59
}

test "a paper is listed if a poem's lines fit it unbroken" with test_tabs {
  poem = [
    "Công cha như núi Thái Sơn",
    "Nghĩa mẹ như nước trong nguồn chảy ra",
    "Một lòng thờ mẹ kính cha",
    "Cho tròn chữ hiếu mới là đạo con",
  ]

  tab = open_tab("/")
  tab.type("Main word", "Hiếu")
  tab.type("Dedication", poem.join("\n"))
  expect tallest_on(tab, "40 × 40 cm") >= 50
  tab.click("40 × 40 cm")
  rows = measured(tab)
  starts = List.filled_by(28, i => 15 + i).filter(i => rows[i].baseline != rows[i - 1].baseline)
  expect starts.map(i => rows[i].name) == ["Công", "Nghĩa", "Một", "Cho"]
}

test "a paper is turned sideways for a dedication that fits it in long lines" with test_tabs {
  set_time_limit(120s)
  tab = open_tab("/")
  tab.type("Main word", "Thọ")
  tab.type("Dedication", "{wishes} vui vầy cùng con")
  tab.click("Layout")
  tab.click("Beside")
  turn(tab, "Couplet", "Across")
  expect tallest_on(tab, "70 × 25 cm") >= 57
}

test "a wider paper's letters are no smaller" with test_tabs {
  tab = open_with_phrase("Nhẫn", "Kính tặng ông bà nội nhân dịp mừng thọ tám")
  tab.click("Beside")
  tab.click("Sideways")
  expect 59 <= tallest_on(tab, "40 × 30 cm") <= tallest_on(tab, "60 × 30 cm")
}

test "a word comes down to just her largest size, though its dedication would wrap again there"
    with test_tabs {
  tab = open_with_phrase("Phúc", "Kính tặng ông bà Xuân Đinh Mùi")
  tab.click("Beside")
  turn(tab, "Dedication", "Downward")
  expect tallest_on(tab, "40 × 40 cm") >= 65
  set_size(tab, "Largest size", "60")
  expect tallest_on(tab, "40 × 40 cm") == 60
}

test "the sample's lines need no lengthening" with test_tabs {
  tab = open_tab("/")
  expect sizes_listed(tab).keys().map(paper => (paper, tallest_on(tab, paper))) == [
    ("30 × 40 cm", 59), ("40 × 40 cm", 59), ("25 × 70 cm", 82), ("30 × 60 cm", 103),
    ("40 × 60 cm", 109), ("35 × 100 cm", 125), ("50 × 70 cm", 129), ("45 × 120 cm", 168),
    ("69 × 138 cm", 272),
  ]
  expect paper_shown(tab) == "300 by 600"
  expect tab.texts(css(".too-small")) == ["Too small: 20 × 30 cm."]
}

test "a large paper gets letters of her largest size, until she empties the field" with test_tabs {
  set_time_limit(120s)
  tab = open_tab("/")
  tab.click("69 × 138 cm")
  set_size(tab, "Largest size", "150")
  caption = "69 × 138 cm · word 150 mm · couplet 30 mm · dedication 15 mm"
  scales = ["1.5", "0.3", "0.15"]
  expect captions(tab) == [caption] and papers_shown(tab) == ["690 by 1380"]
  expect counts_at(tab, ".stage", scales) == [1, 14, 7]
  expect measured(tab).map(it => it.size).join(" ")
    == "150 {"30 ".repeat(14)}{"15 ".repeat(7)}30 25"

  tab.click("Print")
  tab.click("Print 25 pages")
  tab.set_printing(true)
  expect tab.count(css(".page")) == 25 and tab.texts(css(".preview small")) == [caption]
  expect counts_at(tab, ".preview", scales) == [2, 28, 14]
  expect counts_at(tab, ".sheet", scales).all(count => count > 0)

  tab.set_printing(false)
  set_size(tab, "Largest size", "")
  expect captions(tab) == ["69 × 138 cm · word 272 mm · couplet 54 mm · dedication 28 mm"]
}

test "with no main word, it's the couplet that comes down to the limit" with test_tabs {
  tab = open_tab("/")
  tab.type("Main word", "")
  tab.click("69 × 138 cm")
  expect captions(tab) == ["69 × 138 cm · couplet 84 mm · dedication 43 mm"]
  set_size(tab, "Largest size", "60")
  expect captions(tab) == ["69 × 138 cm · couplet 60 mm · dedication 31 mm"]
}
