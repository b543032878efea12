// The proofs take these bounds as given, so this tries the whole alphabet.
test "every glyph's outline is inside its bounds, and reaches each side of them" {
  for _, glyph in glyphs {
    numbers = glyph.path.split_in(ascii_set("MQZ ")).filter_map(number => number.to_float())
    points = numbers.chunks(2).list()
    bounds = glyph.bounds
    clearances = [
      points.map(point => point[0] - F64(bounds.left)),
      points.map(point => F64(bounds.right) - point[0]),
      points.map(point => F64(bounds.top) + point[1]),
      points.map(point => -point[1] - F64(bounds.bottom)),
    ]

    for side in clearances {
      expect side.all(it => it >= 0.0) and side.any(it => it <= 1.0)
    }
  }
}
