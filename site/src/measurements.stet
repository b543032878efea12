// Where everything goes, for marking the paper with a ruler when there's no printer.
import fields
import extra/data_table { Query, column }
import ./geometry { Area }
import ./layout { Layout }

data Row { id: Text, name: Text, centre: F64, baseline: Int, size: Int }
pub Row is fields.Fields

fn centre_of(area: Area) -> F64 { F64(area.x) + F64(area.width) / 2.0 }

fn rows_of(layout: Layout) -> List<Row> {
  var rows = List<Row>()
  for i, cell in layout.cells() {
    (name, baseline) = (cell.syllable.text, cell.area.y + cell.baseline)
    rows.push(Row { id: "{i}", name, centre: centre_of(cell.area), baseline, size: cell.size })
  }

  areas = layout.areas
  for (name, area) in [
    ("Opening seal", areas.opening),
    ("Name seal", areas.name),
    ("Studio seal", areas.studio),
  ] {
    if area.extent().is_empty() { continue }
    rows.push(Row {
      id: name,
      name,
      centre: centre_of(area),
      baseline: area.bottom(),
      size: area.height,
    })
  }

  rows
}

pub view Measurements(layout: Layout) {
  live rows = rows_of(layout)
  live columns = [
    column("name", "Mark", sortable: false),
    column("centre", "Centre", sortable: false),
    column("baseline", "Baseline", sortable: false),
    column("size", "Size", sortable: false),
  ]
  live table = data_table.table(@rows, row => row.id, @columns, Query { page_size: @rows.size })

  <div class="measurements">
    <p class="muted">
      "In millimetres. Measure each centre from the paper's left edge, and each baseline from its top. A size is the height of a capital or a seal."
    </p>
    <data_table.Table table={@table} label="Measurements" cards={false}/>
  </div>
}
