import ./samples { plain }

fn corners(block: Block) -> List<(Int, Int)> { block.cells.map(cell => (cell.area.x, cell.area.y)) }

test "a line across has the same gap after each syllable" {
  words = plain("an khang ý")
  line = single(words, Hand(words, 100, :across))
  expect corners(line) == [(0, 0), (136, 0), (422, 0)]
  expect line.area == Area { width: 472, height: 120 }
}

test "a line downward stacks whole syllables, and is as wide as the widest" {
  words = plain("an khang ý")
  line = single(words, Hand(words, 100, :downward))
  expect corners(line) == [(0, 0), (0, 134), (0, 268)]
  expect line.area == Area { width: 250, height: 388 }
}

test "each position of a couplet is as wide as its wider syllable" {
  (first, second) = paired(plain("an khang ý"), plain("xuân về"), 100, :across)
  expect corners(first) == [(0, 0), (236, 0), (522, 0)]
  expect corners(second) == [(0, 0), (236, 0)]
}

test "a tall tone mark in one line lowers the baseline of both" {
  tall = Syllable { text: "Ấm", width: 120, rise: 155, drop: 0 }
  (first, second) = paired(plain("no"), [tall], 10, :downward)
  expect first.cells[0].baseline == 16 and second.cells[0].area.height == 18
}

expect paired(plain("an khang"), [], 10, :across).1 == Block.empty()
