// Phrases that several parts of the page share.
import ./geometry { Extent }

fn centimetres(millimetres: Int) -> Text {
  if millimetres % 10 == 0 { "{millimetres / 10}" } else { "{millimetres / 10}.{millimetres % 10}" }
}

pub fn paper_size(paper: Extent) -> Text {
  "{centimetres(paper.width)} × {centimetres(paper.height)} cm"
}

pub fn unequal_counts(first: Int, second: Int) -> Text {
  "The first line has {first.with_noun("syllable", "syllables")}, and the second has {second}."
}

expect paper_size(Extent { width: 210, height: 297 }) == "21 × 29.7 cm"
