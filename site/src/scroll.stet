// The scroll as the visitor will see it, mounted on silk and hanging on a wall.
import ./design { Design }
import ./geometry { Extent }
import ./ink { Ink, Outlines, SealSpaces }
import ./layout { Layout }
import ./shares { Piece }
import ./wall

// The mount is only for show, so it's measured in a `unit` that grows with the paper.
view Mount(paper: Extent, unit: Int) {
  (width, height) = (paper.width, paper.height)

  <path
    class="cord"
    stroke-width={F64(unit) / 4.0}
    d="M{width / 5} {-7 * unit}L{width / 2} {-13 * unit}L{width * 4 / 5} {-7 * unit}"
  />
  <circle class="knob" cx={width / 2} cy={-13 * unit} r={F64(unit) / 2.0}/>
  <rect
    class="silk"
    x={-3 * unit}
    y={-7 * unit}
    width={width + 6 * unit}
    height={height + 13 * unit}
  />
  <rect class="piping" stroke-width={F64(unit) / 1.5} width={width} height={height}/>
  <rect
    class="rod"
    x={-3 * unit}
    y={-8 * unit}
    width={width + 6 * unit}
    height={F64(unit) * 1.3}
    rx={unit / 3}
  />
  <rect
    class="knob"
    x={-6 * unit}
    y={F64(height) + F64(unit) * 5.8}
    width={width + 12 * unit}
    height={F64(unit) * 1.6}
    rx={F64(unit) * 0.7}
  />
  <rect
    class="rod"
    x={-4 * unit}
    y={F64(height) + F64(unit) * 5.5}
    width={width + 8 * unit}
    height={F64(unit) * 2.2}
    rx={unit / 3}
  />
}

pub view Sheet(layout: Layout) {
  <rect class="paper" width={layout.paper.width} height={layout.paper.height}/>
  <Ink cells={layout.cells()}/>
  <SealSpaces areas={layout.areas}/>
}

pub view Scroll(pieces: [Piece], design: Design) {
  unit = wall.span(pieces) / 150 + 1
  hung =
    wall.hang(pieces, Extent { width: 9 * unit, height: 14 * unit }, design.style.is_from_right)

  <svg
    class="scroll tint-{design.tint.name}"
    role="img"
    aria-label={
      if pieces.size > 1 { "The finished pieces, as they hang" } else { "The finished scroll" }
    }
    viewBox="0 {-2 * unit} {hung.extent.width} {hung.extent.height}"
  >
    for i, piece in pieces {
      <g data-piece={piece.role.name} transform="translate({hung.papers[i].x} {hung.papers[i].y})">
        <Mount paper={piece.layout.paper} unit={unit}/>
        <Sheet layout={piece.layout}/>
        <Outlines class="vacancy" areas={piece.layout.vacancies}/>
      </g>
    }
  </svg>
}
