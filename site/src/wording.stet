// Phrases that several parts of the page share.
import ./geometry { Extent }
import ./shares { Piece }

pub fn centimetres(millimetres: Int) -> Text {
  if millimetres % 10 == 0 { "{millimetres / 10}" } else { "{millimetres / 10}.{millimetres % 10}" }
}

pub fn paper_size(paper: Extent) -> Text {
  "{centimetres(paper.width)} × {centimetres(paper.height)} cm"
}

// A lone scroll needs no name.
pub fn piece_and_paper(piece: Piece) -> Text {
  size = paper_size(piece.layout.paper)
  if piece.role == :scroll { size } else { "{piece.role.label}, {size}" }
}

// Names the paper, and the size of the letters in each part that has any.
pub fn caption(piece: Piece) -> Text {
  passages = piece.layout.passages
  verse = passages.first.cells + passages.second.cells
  var text = piece_and_paper(piece)
  if passages.word.cells.first() is some(cell) { text.add(" · word {cell.size} mm") }
  if verse.first() is some(cell) { text.add(" · couplet {cell.size} mm") }
  if passages.dedication.cells.first() is some(cell) { text.add(" · dedication {cell.size} mm") }
  text
}

pub fn unequal_counts(first: Int, second: Int) -> Text {
  "The first line has {first.with_noun("syllable", "syllables")}, and the second has {second}."
}

expect paper_size(Extent { width: 210, height: 297 }) == "21 × 29.7 cm"
