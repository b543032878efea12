// Hangs the pieces in one picture, to one scale.
import ./geometry { Area, Extent }
import ./shares { Piece }

// `papers` has the place of each piece, in the order that they were given.
pub data Wall { extent: Extent, papers: List<Area> }

// A length to draw mounts and names by, which grows with the largest paper.
pub fn span(pieces: [Piece]) -> Int {
  pieces.map(piece => piece.layout.paper.width + piece.layout.paper.height).max() else 0
}

// The strips hang level, as on either side of a door, with the headpiece over it. Each paper has
// this `border` to itself on every side.
pub fn hang(pieces: [Piece], border: Extent, is_from_right: Bool) -> Wall {
  var strip = Extent {}, middle = Extent {}
  for piece in pieces {
    paper = piece.layout.paper
    frame = Extent {
      width: paper.width + 2 * border.width,
      height: paper.height + 2 * border.height,
    }

    if piece.role is :first_strip | :second_strip { strip = frame } else { middle = frame }
  }

  door = max(middle.width, strip.width / 4)
  papers = pieces.map(piece => {
    (x, y) = match piece.role {
      :scroll | :headpiece => (strip.width + (door - middle.width) / 2, 0)
      _ if (piece.role == :first_strip) == is_from_right => (strip.width + door, middle.height)
      else => (0, middle.height)
    }

    piece.layout.paper.at(x + border.width, y + border.height)
  })

  Wall {
    extent: Extent { width: 2 * strip.width + door, height: middle.height + strip.height },
    papers,
  }
}
