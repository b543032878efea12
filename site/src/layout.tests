import ./arrangement { Style }
import ./samples { plain }
import ./script { Seals }

const usual = Margins { top: 50, bottom: 40, sides: 30 }

test "a lone word grows until it meets the side margins, and is centred between the others" {
  script = Script { word: plain("Phúc"), smallest: 10 }
  layout = fit(script, usual, Extent { width: 300, height: 400 }) else panic("it fits")
  expect layout.cells().map(cell => cell.size) == [120]
  expect layout.areas.word == Area { x: 30, y: 133, width: 240, height: 144 }
}

test "a paper that's one millimetre short either way is refused" {
  script = Script { word: plain("Phúc"), smallest: 10 }
  expect least_paper(script, usual) == Extent { width: 80, height: 102 }
  expect fit(script, usual, Extent { width: 80, height: 102 }) is not none
  expect fit(script, usual, Extent { width: 79, height: 999 }) is none
  expect fit(script, usual, Extent { width: 999, height: 101 }) is none
}

fn whole_script(style: Style) -> Script {
  Script {
    word: plain("Bình An"),
    first: plain("Xuân an khang đức tài như ý"),
    second: plain("Niên thịnh vượng"),
    dedication: [plain("Kính tặng ông bà và cả gia đình")],
    seals: Seals { name: Extent { width: 20, height: 20 } },
    style,
    smallest: 9,
  }
}

// The word is 45 mm, and 90 + 17 + 45 by 54. A column has seven cells of 11 mm, with gaps of 2. The
// dedication wraps to two such lines, and the gaps between the parts are 9.
test "the least paper for a whole scroll is just the sum of its parts and her margins" {
  expect least_paper(whole_script(Style {}), usual)
    == Extent { width: 30 + 152 + 30, height: 50 + 54 + 9 + 89 + 9 + 24 + 40 }
}

test "on the least paper, the small letters stop at her brush and the word keeps its emphasis" (
  style: Style,
) {
  script = whole_script(style)
  passages = (fit(script, usual, least_paper(script, usual)) else panic("it fits")).passages
  expect passages.first.cells[0].size == 9 and passages.dedication.cells[0].size == 9
  expect passages.word.cells[0].size / 9 == style.emphasis
}

test "on a large paper, the writing nearly reaches the margins one way" (style: Style) {
  layout =
    fit(whole_script(style), usual, Extent { width: 1060, height: 1090 }) else panic("it fits")
  expect 950 <= max(layout.content.width, layout.content.height) <= 1000
}

test "a vacancy is just where the missing syllable would go" (style: Style) {
  full = Script { first: plain("an khang"), second: plain("an khang"), style, smallest: 10 }
  paper = Extent { width: 400, height: 400 }
  cells = fit(full, usual, paper)?.cells() else []
  expect fit(Script { ..full, first: plain("an") }, usual, paper)?.vacancies
    == some([cells[1].area])
  expect fit(Script { ..full, second: plain("an") }, usual, paper)?.vacancies
    == some([cells[3].area])
}
