import ./samples { plain }

fn places(written: Block) -> List<Text> {
  written.cells.map(cell => "{cell.syllable.text} {cell.area.x},{cell.area.y}")
}

test "lines are evened out, where three syllables and a stub would have fitted" {
  written = write([plain("an ba cô dì")], 100, :across, 400, false)
  expect places(written) == ["an 0,0", "ba 136,0", "cô 0,136", "dì 136,136"]
}

test "a line that fits exactly isn't broken" {
  expect write([plain("an ba")], 100, :across, 236, false).area.height == 120
  expect write([plain("an ba")], 100, :across, 235, false).area.height == 256
}

test "a syllable that's longer than the line stays whole" {
  written = write([plain("ý nghiêng")], 100, :across, 60, false)
  expect places(written) == ["ý 0,0", "nghiêng 0,136"] and written.area.width == 350
}

test "typed lines become columns, from either side" {
  typed = [plain("an ba"), plain("cô")]
  expect places(write(typed, 100, :downward, 999, false)) == ["an 0,0", "ba 0,134", "cô 160,0"]
  expect places(write(typed, 100, :downward, 999, true)) == ["an 160,0", "ba 160,134", "cô 0,0"]
}
