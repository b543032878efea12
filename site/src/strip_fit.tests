import test_tabs { open_tab }
import ./arrangement { Style }
import ./driving { choose_paper, open_with_phrase, set_size }
import ./layout { Layout }
import ./reading { are_level, captions, counts_at, sizes_listed }
import ./samples { plain, usual_margins, wishes }
import ./script { Seals }

const strip = Extent { width: 250, height: 700 }

const seals = Seals {
  opening: Extent { width: 10, height: 20 },
  name: Extent { width: 20, height: 20 },
  studio: Extent { width: 12, height: 12 },
}

pub fn couplet(dedication: [Str], is_from_right: Bool = false) -> Script {
  Script {
    word: plain("Phúc"),
    first: plain("an khang"),
    second: plain("như ý"),
    dedication: dedication.map(plain),
    seals,
    style: Style { is_from_right },
    smallest: 10,
  }
}

pub fn fitted(script: Script, paper: Extent = strip) -> Strips {
  fit_strips(script, usual_margins, paper) else panic("it fits")
}

pub fn places(layout: Layout) -> List<Text> {
  layout.cells().map(it => "{it.syllable.text} {it.size} at {it.area.x},{it.area.y}")
}

// "khang" is 2.5 sizes wide, so 76 mm fills the 190 between the margins. Two cells of 76 + 16, with
// a gap of 11, leave 207 mm above them.
test "bare lines grow until the wider one meets the margins, and both take that size" {
  strips = fitted(Script { ..couplet([]), seals: Seals {} })
  expect places(strips.first) == ["an 76 at 30,257", "khang 76 at 30,360"]
  expect places(strips.second) == ["như 76 at 30,257", "ý 76 at 30,360"]
}

test "a long dedication, which is too wide beside small letters, fits beside large ones" {
  script = Script { ..couplet(["khang ".repeat(26)]), first: plain("an ".repeat(7)) }
  expect not strip.holds(strip_needed(script, usual_margins, script.smallest))
  cells = fitted(script).second.passages.dedication.cells
  expect cells.size == 26 and cells.all(it => it.area.x == cells[0].area.x)
}

// Compares the search with trying every size that she can write.
fn expect_largest_that_fits(script: Script, paper: Extent) {
  var expected: Length? = none
  for size in script.smallest..=(script.largest else paper.height) {
    if draft_strips_to_fit(script, usual_margins, paper, size) is not none { expected = size }
  }

  expect fit_strips(script, usual_margins, paper).map(it => it.first.cells()[0].size) == expected
}

test "no size that fits is passed over" (positions: u8, letters: u8, words: u8, width: u8) {
  set_time_limit(120s)
  line = plain("{"a".repeat(1 + letters % 7)} ".repeat(1 + positions % 12))
  script = Script { ..couplet(["mẹ", "khang ".repeat(words % 40)]), first: line, second: line }
  expect_largest_that_fits(script, Extent { width: 150 + Int(width), height: 400 })
}

test "no size that fits within her limit is passed over" (words: u8, width: u8, limit: u8) {
  set_time_limit(120s)
  script = Script {
    ..couplet(["khang ".repeat(words % 40)]),
    first: plain("an ".repeat(7)),
    largest: Int(limit % 60),
  }

  expect_largest_that_fits(script, Extent { width: 150 + Int(width), height: 700 })
}

// "khang" is 125 wide at 50 mm. Two cells of 60, with a gap of 7, leave 241 mm above them.
test "both lines come down to her largest size, and stay in the middle of their strips" {
  bare = Script { ..couplet([]), seals: Seals {} }
  strips = fitted(Script { ..bare, largest: 50 })
  expect places(strips.first) == ["an 50 at 62,291", "khang 50 at 62,358"]
  expect places(strips.second) == ["như 50 at 62,291", "ý 50 at 62,358"]
  expect fitted(Script { ..bare, largest: 76 }) == fitted(bare)
  expect fit_strips(Script { ..bare, largest: 9 }, usual_margins, strip) is none
}

test "beside letters that her limit keeps small, a dedication's column runs on past the line" {
  script = Script { ..couplet(["khang ".repeat(26)]), first: plain("an ".repeat(7)) }
  cells = fitted(Script { ..script, largest: 10 }).second.passages.dedication.cells
  expect cells.all(it => it.size == 10) and Set.of(cells.map(it => it.area.x)).size == 2
}

// The rest read the page back.

test "her largest size doesn't take a paper away from strips with a long dedication"
    with test_tabs {
  set_time_limit(120s)
  tab = open_with_phrase("Thọ", "{wishes} sống lâu vui")
  tab.click("Pair of strips")
  set_size(tab, "Largest size", "30")
  for paper in ["30 × 40 cm", "30 × 60 cm"] {
    expect sizes_listed(tab, purpose: "strips").get(paper) == "10–30 mm"
  }
}

test "the strips and the headpiece come down to the limit too" with test_tabs {
  set_time_limit(120s)
  tab = open_tab("/")
  tab.click("Layout")
  tab.click("Pair of strips")
  choose_paper(tab, "strips", "69 × 138 cm")
  set_size(tab, "Largest size", "80")
  expect captions(tab) == [
    "First strip, 69 × 138 cm · couplet 80 mm · dedication 20 mm",
    "Second strip, 69 × 138 cm · couplet 80 mm · dedication 20 mm",
    "Headpiece, 30 × 20 cm · word 80 mm",
  ]

  expect counts_at(tab, ".stage", ["0.8", "0.2"]) == [14 + 1, 7]
  expect are_level(tab, 7)
  expect sizes_listed(tab, purpose: "strips")["35 × 100 cm"] == "15–61 mm"
}
