// Where everything goes, for marking the paper with a ruler when there's no printer.
import fields
import extra/data_table { Query, column }
import ./geometry { Area }
import ./layout { Layout }
import ./shares { Piece }
import ./wording { piece_and_paper }

data Row { id: Text, name: Text, centre: F64, baseline: Int, size: Int }
pub Row is fields.Fields

fn centre_of(area: Area) -> F64 { F64(area.x) + F64(area.width) / 2.0 }

fn rows_of(layout: Layout) -> List<Row> {
  var rows = List<Row>()
  for i, cell in layout.cells() {
    (name, baseline) = (cell.syllable.text, cell.area.y + cell.baseline)
    rows.push(Row { id: "{i}", name, centre: centre_of(cell.area), baseline, size: cell.size })
  }

  areas = layout.areas
  for (name, area) in [
    ("Opening seal", areas.opening),
    ("Name seal", areas.name),
    ("Studio seal", areas.studio),
  ] {
    if area.extent().is_empty() { continue }
    rows.push(Row {
      id: name,
      name,
      centre: centre_of(area),
      baseline: area.bottom(),
      size: area.height,
    })
  }

  rows
}

view Marks(piece: Piece) {
  live rows = rows_of(piece.layout)
  live columns = [
    column("name", "Mark", sortable: false),
    column("centre", "Centre", sortable: false),
    column("baseline", "Baseline", sortable: false),
    column("size", "Size", sortable: false),
  ]
  live table = data_table.table(@rows, row => row.id, @columns, Query { page_size: @rows.size })

  if piece.role == :scroll {
    <data_table.Table table={@table} label="Measurements" cards={false}/>
  } else {
    <h3>{piece_and_paper(piece)}</h3>
    <data_table.Table table={@table} label="{piece.role.label}: measurements" cards={false}/>
  }
}

pub view Measurements(pieces: [Piece]) {
  <div class="measurements">
    <p class="muted">
      "In millimetres. Measure each centre from the paper's left edge, and each baseline from its top. A size is the height of a capital or a seal."
      if pieces.size > 1 { " Each piece is measured from its own edges." }
    </p>
    for piece in pieces {
      <section data-piece={piece.role.name}><Marks piece={piece}/></section>
    }
  </div>
}
