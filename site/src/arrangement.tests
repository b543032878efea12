const column = Extent { width: 30, height: 200 }

const sizes = Parts {
  word: Extent { width: 150, height: 80 },
  first: column,
  second: column,
  dedication: Extent { width: 60, height: 30 },
  opening: Extent { width: 10, height: 20 },
  name: Extent { width: 24, height: 24 },
  studio: Extent {},
}

fn corners(style: Style) -> List<(Int, Int)> {
  areas = arrange(sizes, style, Spacing { unit: 12 }).areas
  [areas.opening, areas.word, areas.first, areas.second, areas.dedication, areas.name].map(
    it => (it.x, it.y)
  )
}

test "the word goes above the couplet, with the signature in the last corner" {
  expect corners(Style {}) == [(0, 0), (0, 26), (33, 118), (87, 118), (60, 330), (126, 333)]
}

test "reading from the right swaps the columns and the corners, but the seal still ends the line" {
  expect corners(Style { is_from_right: true })
    == [(140, 0), (0, 26), (87, 118), (33, 118), (0, 330), (66, 333)]
}

test "the couplet can flank the word, which stays in the middle beside a downward dedication" {
  style = Style { arrangement: :between, dedication: :downward }
  expect corners(style) == [(0, 0), (114, 60), (72, 0), (276, 0), (318, 140), (336, 176)]
  expect arrange(sizes, style, Spacing { unit: 12 }).extent == Extent { width: 378, height: 200 }
}

test "the word can go beside the couplet" {
  expect corners(Style { arrangement: :beside })[1..4] == [(0, 86), (162, 26), (216, 26)]
}
