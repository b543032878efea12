import ./arrangement { Style }
import ./geometry { Area }
import ./layout { Layout }
import ./samples { plain, usual_margins }
import ./script { Seals }

const strip = Extent { width: 250, height: 700 }

const seals = Seals {
  opening: Extent { width: 10, height: 20 },
  name: Extent { width: 20, height: 20 },
  studio: Extent { width: 12, height: 12 },
}

fn couplet(dedication: [Str], is_from_right: Bool = false) -> Script {
  Script {
    word: plain("Phúc"),
    first: plain("an khang"),
    second: plain("như ý"),
    dedication: dedication.map(plain),
    seals,
    style: Style { is_from_right },
    smallest: 10,
  }
}

fn fitted(script: Script, paper: Extent = strip) -> Strips {
  fit_strips(script, usual_margins, paper) else panic("it fits")
}

fn places(layout: Layout) -> List<Text> {
  layout.cells().map(it => "{it.syllable.text} {it.size} at {it.area.x},{it.area.y}")
}

// "khang" is 2.5 sizes wide, so 76 mm fills the 190 between the margins. Two cells of 76 + 16, with
// a gap of 11, leave 207 mm above them.
test "bare lines grow until the wider one meets the margins, and both take that size" {
  strips = fitted(Script { ..couplet([]), seals: Seals {} })
  expect places(strips.first) == ["an 76 at 30,257", "khang 76 at 30,360"]
  expect places(strips.second) == ["như 76 at 30,257", "ý 76 at 30,360"]
}

// At 46 mm the line is 115 wide, and the name seal takes 20 + 17 on each side of it. The line is
// 119 long, and the asides reach 69 past its ends.
test "the first line of a dedication is under the opening seal, and the rest is over the others" {
  strips = fitted(couplet(["mẹ ơi", "ba"]))
  expect places(strips.first)
    == ["an 46 at 67,295", "khang 46 at 67,358", "mẹ 11 at 39,257", "ơi 11 at 39,273"]
  expect places(strips.second) == ["như 46 at 67,295", "ý 46 at 67,358", "ba 11 at 203,421"]
  expect strips.first.areas.opening == Area { x: 39, y: 226, width: 10, height: 20 }
  expect strips.second.areas.name == Area { x: 199, y: 446, width: 20, height: 20 }
  expect strips.second.areas.studio == Area { x: 203, y: 472, width: 12, height: 12 }
}

test "starting from the right, the asides change sides, and so do a dedication's columns" {
  strips = fitted(couplet(["mẹ", "ba", "cô"], is_from_right: true))
  expect strips.first.areas.opening.x > strips.first.areas.first.right()
  [ba, co] = strips.second.passages.dedication.cells else panic("it has two")
  expect co.area.right() < ba.area.x and ba.area.right() < strips.second.areas.second.x
}

test "a dedication's only line goes on the second strip" {
  strips = fitted(couplet(["mẹ ơi"]))
  expect strips.first.cells().size == 2 and strips.second.cells().size == 4
}

test "the shorter line's empty positions are outlined, unless it has no syllables at all" {
  short = fitted(Script { ..couplet([]), first: plain("an") })
  expect short.first.vacancies == [short.second.cells()[1].area] and short.second.vacancies == []
  lone = fitted(Script { ..couplet([]), first: [] })
  expect lone.first.cells() == [] and lone.first.vacancies == [] and lone.second.cells().size == 2
}

test "a long dedication, which is too wide beside small letters, fits beside large ones" {
  script = Script { ..couplet(["khang ".repeat(26)]), first: plain("an ".repeat(7)) }
  expect not strip.holds(strip_needed(script, usual_margins, script.smallest))
  cells = fitted(script).second.passages.dedication.cells
  expect cells.size == 26 and cells.all(it => it.area.x == cells[0].area.x)
}

// Compares the search with trying every size that she can write.
fn expect_largest_that_fits(script: Script, paper: Extent) {
  var expected: Length? = none
  for size in script.smallest..=(script.largest else paper.height) {
    if draft_strips_to_fit(script, usual_margins, paper, size) is not none { expected = size }
  }

  expect fit_strips(script, usual_margins, paper).map(it => it.first.cells()[0].size) == expected
}

test "no size that fits is passed over" (positions: u8, letters: u8, words: u8, width: u8) {
  set_time_limit(120s)
  line = plain("{"a".repeat(1 + letters % 7)} ".repeat(1 + positions % 12))
  script = Script { ..couplet(["mẹ", "khang ".repeat(words % 40)]), first: line, second: line }
  expect_largest_that_fits(script, Extent { width: 150 + Int(width), height: 400 })
}

test "no size that fits within her limit is passed over" (words: u8, width: u8, limit: u8) {
  set_time_limit(120s)
  script = Script {
    ..couplet(["khang ".repeat(words % 40)]),
    first: plain("an ".repeat(7)),
    largest: Int(limit % 60),
  }

  expect_largest_that_fits(script, Extent { width: 150 + Int(width), height: 700 })
}

// "khang" is 125 wide at 50 mm. Two cells of 60, with a gap of 7, leave 241 mm above them.
test "both lines come down to her largest size, and stay in the middle of their strips" {
  bare = Script { ..couplet([]), seals: Seals {} }
  strips = fitted(Script { ..bare, largest: 50 })
  expect places(strips.first) == ["an 50 at 62,291", "khang 50 at 62,358"]
  expect places(strips.second) == ["như 50 at 62,291", "ý 50 at 62,358"]
  expect fitted(Script { ..bare, largest: 76 }) == fitted(bare)
  expect fit_strips(Script { ..bare, largest: 9 }, usual_margins, strip) is none
}

test "beside letters that her limit keeps small, a dedication's column runs on past the line" {
  script = Script { ..couplet(["khang ".repeat(26)]), first: plain("an ".repeat(7)) }
  cells = fitted(Script { ..script, largest: 10 }).second.passages.dedication.cells
  expect cells.all(it => it.size == 10) and Set.of(cells.map(it => it.area.x)).size == 2
}
