// The placement guide: pale letters in their cells, with the margins and the paper's edge.
import ./block { Cell }
import ./design { Design }
import ./geometry { Extent }
import ./ink { Ink, Outlines, SealSpaces }
import ./labels { Labels }
import ./layout { Layout, Margins }
import ./shares { Piece }
import ./tiling
import ./wall

// `cells` are the ones to draw, which on a single sheet are only a few of the layout's.
pub view Guide(layout: Layout, margins: Margins, cells: [Cell]) {
  paper = layout.paper

  <rect class="paper" width={paper.width} height={paper.height}/>
  <path
    class="margin"
    d="M{margins.sides} {margins.top}H{paper.width - margins.sides}V{paper.height - margins.bottom}H{margins.sides}Z"
  />
  <path class="centre" d="M{F64(paper.width) / 2.0} 0v{paper.height}"/>
  <Ink cells={cells}/>
  <Outlines class="cells" areas={cells.map(cell => cell.area)}/>
  for i, cell in cells key i {
    <path class="baseline" d="M{cell.area.x} {cell.area.y + cell.baseline}h{cell.area.width}"/>
  }
  <Outlines class="vacancy" areas={layout.vacancies}/>
  <SealSpaces areas={layout.areas}/>
}

// The names go along the paper's edges, since a large word can leave no room on the sheet itself.
view Tiles(paper: Extent, unit: Int) {
  for tile in tiling.tiles(paper) key tile.name() {
    area = tile.area()
    (width, height) =
      (min(area.width, paper.width - area.x), min(area.height, paper.height - area.y))
    <g class="tile" font-size={unit}>
      <rect x={area.x} y={area.y} width={width} height={height}><title>{tile.name()}</title></rect>
      if tile.row == 0 {
        <text x={area.x + width / 2} y={-unit / 2}>"{tile.letter()}"</text>
      }
      if tile.column == 0 {
        <text x={-unit} y={area.y + height / 2 + unit / 3}>"{tile.row + 1}"</text>
      }
    </g>
  }
}

// The whole guide, showing which sheet has which part of it.
pub view SheetMap(pieces: [Piece], design: Design, labels: Labels) {
  hung = wall.hang(pieces, labels.border, design.style.is_from_right)

  <svg
    class="guide map"
    role="img"
    aria-label="The guide, divided into sheets"
    viewBox="0 0 {hung.extent.width} {hung.extent.height}"
  >
    for i, piece in pieces {
      (layout, paper) = (piece.layout, hung.papers[i])
      <g data-piece={piece.role.name} transform="translate({paper.x} {paper.y})">
        <Guide layout={layout} margins={design.margins} cells={layout.cells()}/>
        <Tiles paper={layout.paper} unit={labels.size}/>
        if pieces.size > 1 {
          <text
            class="title"
            x={paper.width / 2}
            y={paper.height + labels.title_drop}
            font-size={labels.size}
          >
            {piece.role.label}
          </text>
        }
      </g>
    }
  </svg>
}
