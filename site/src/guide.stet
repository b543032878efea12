// The placement guide: pale letters in their cells, with the margins and the paper's edge.
import ./block { Cell }
import ./ink { Ink, Outlines, SealSpaces }
import ./layout { Layout, Margins }
import ./tiling

// `cells` are the ones to draw, which on a single sheet are only a few of the layout's.
pub view Guide(layout: Layout, margins: Margins, cells: [Cell]) {
  paper = layout.paper

  <rect class="paper" width={paper.width} height={paper.height}/>
  <path
    class="margin"
    d="M{margins.sides} {margins.top}H{paper.width - margins.sides}V{paper.height - margins.bottom}H{margins.sides}Z"
  />
  <path class="centre" d="M{F64(paper.width) / 2.0} 0v{paper.height}"/>
  <Ink cells={cells}/>
  <Outlines class="cells" areas={cells.map(cell => cell.area)}/>
  for i, cell in cells key i {
    <path class="baseline" d="M{cell.area.x} {cell.area.y + cell.baseline}h{cell.area.width}"/>
  }
  <Outlines class="vacancy" areas={layout.vacancies()}/>
  <SealSpaces areas={layout.areas}/>
}

// The whole guide, showing which sheet has which part of it.
pub view SheetMap(layout: Layout, margins: Margins) {
  paper = layout.paper
  unit = (paper.width + paper.height) / 80 + 2

  <svg
    class="guide map"
    role="img"
    aria-label="The guide, divided into sheets"
    viewBox="{-unit} {-unit} {paper.width + 2 * unit} {paper.height + 2 * unit}"
  >
    <Guide layout={layout} margins={margins} cells={layout.cells()}/>
    for tile in tiling.tiles(paper) key tile.name() {
      area = tile.area()
      <g class="tile">
        <rect
          x={area.x}
          y={area.y}
          width={min(area.width, paper.width - area.x)}
          height={min(area.height, paper.height - area.y)}
        />
        <text x={area.x + 2} y={area.y + unit} font-size={unit}>{tile.name()}</text>
      </g>
    }
  </svg>
}
