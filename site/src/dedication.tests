import ./samples { plain }

type Letters = Int where 1 <= it <= 7
type Line = List<Letters> where 1 <= it.size <= 5

// This paper has no margins, and nothing on it but the dedication.
data Bare { paper: Extent }

Bare is Room {
  fn paper(self) -> Extent { @paper }
  fn needed(self, dedication: Extent) -> Extent { dedication }
}

// Each bit of `breaks` says whether a new line starts after one of the syllables.
fn broken_at(typed: [List<Syllable>], breaks: Int) -> List<List<Syllable>> {
  var broken = List<List<Syllable>>(), bit = 0
  for line in typed {
    for i, syllable in line {
      if i == 0 or (breaks >> bit) & 1 == 1 { broken.push([]) }
      if i > 0 { bit += 1 }
      broken[broken.size - 1].push(syllable)
    }
  }

  broken
}

test "as a last resort, a dedication is written just if some way of breaking its lines fits" (
  first: Line,
  second: Line,
  direction: Direction,
  width: u8,
  height: u8,
) {
  set_time_limit(120s)
  typed = [first, second].map(line => plain(line.map(it => "a".repeat(it)).join(" ")))
  dedication = Dedication {
    typed,
    size: 10,
    direction,
    is_from_right: false,
    usual_limit: 120,
    leeway: :uneven,
  }

  paper = Extent { width: 20 + width % 100, height: 20 + height % 60 }
  can_fit = List.filled_by(1 << (first.size + second.size - 2), it => it).any(breaks => {
    paper.holds(paragraph.write(broken_at(typed, breaks), 10, direction, 999, false).area.extent())
  })

  expect dedication.might_fit(Bare { paper }) == can_fit
  expect (dedication.rewrap(Bare { paper }) is not none) == can_fit
}

test "wide syllables share a column, if that's the only way to fit" {
  typed = [plain("ý nghiêng nghiêng")]
  dedication = Dedication {
    typed,
    size: 10,
    direction: :downward,
    is_from_right: false,
    usual_limit: 120,
    leeway: :uneven,
  }

  paper = Extent { width: 46, height: 26 }
  expect dedication.rewrap(Bare { paper })?.cells.map(it => it.area.x) == some([0, 11, 11])
  expect Dedication { ..dedication, leeway: :shorter }.rewrap(Bare { paper }) is none
}
