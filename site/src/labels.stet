// Sizes the labels on the map of sheets, which are its column letters, row numbers and titles.
import ./geometry { Extent }
import ./shares { Piece }
import ./wall

// These are millimetres of the paper. Each paper has the `border` to itself, and its title's
// baseline is `title_drop` below it.
pub data Labels { size: Int, border: Extent, title_drop: Int }

// Several pieces are drawn smaller, so their names are larger. Each has room for its title.
pub fn Labels.on_screen(pieces: [Piece]) -> Labels {
  is_titled = pieces.size > 1
  size = wall.span(pieces) / (if is_titled { 40 } else { 80 }) + 2
  border = Extent { width: size * if is_titled { 3 } else { 2 }, height: 2 * size }
  Labels { size, border, title_drop: size * 5 / 4 }
}

// The map's room on the printed preview, in millimetres of the page.
pub fn printed_room(pieces: [Piece]) -> Extent {
  if pieces.size > 1 { Extent { width: 80, height: 80 } } else { Extent { width: 60, height: 58 } }
}

// A printed label is this many tenths of a millimetre, which is a little over 6 pt.
const legible_tenths = 22

// Larger labels could touch, since a narrow last column's is only 90 mm from its neighbour's.
const max_label_size = 115

// A strip's title is up to this many times as wide as its size.
const title_length = 8

// Labels are large in print, so a title goes low enough to clear the last row's number.
fn printed_at(size: Int, pieces: [Piece]) -> Labels {
  overhang = if pieces is [strip, _, ..] {
    title_length * size - strip.layout.paper.width
  } else {
    0
  }

  border = Extent { width: max(2 * size, overhang / 2), height: 2 * size }
  Labels { size, border, title_drop: size * 7 / 4 }
}

// Larger labels need wider borders, which shrink the map, so each size is tried in turn.
pub fn Labels.in_print(pieces: [Piece]) -> Labels {
  room = printed_room(pieces)
  for size in 1..max_label_size {
    labels = printed_at(size, pieces)
    map = wall.hang(pieces, labels.border, false).extent
    if 10 * size * room.width >= legible_tenths * map.width
        and 10 * size * room.height >= legible_tenths * map.height {
      return labels
    }
  }

  printed_at(max_label_size, pieces)
}
