// Divides a full-size guide among a printer's sheets.
import ./geometry { Area, Extent, Length }

// This much of the guide fits on both A4 and US Letter, with room for a label and a ruler.
pub const window = Extent { width: 190, height: 240 }

// Each sheet repeats this much of its neighbours, so that they can be lined up and taped.
pub const overlap = 10

const column_step = window.width - overlap
const row_step = window.height - overlap

pub data Tile { row: Length, column: Length }

pub fn Tile.area(self) -> Area { window.at(@column * column_step, @row * row_step) }

// Columns are lettered and rows are numbered, as on a map. The longest paper only reaches Q.
pub fn Tile.letter(self) -> Char { Char(u8('A' + @column)) }
pub fn Tile.name(self) -> Text { "{@letter()}{@row + 1}" }

fn sheets_along(length: Length, step: Int) -> Int { max(1, (length - overlap).ceil_div(step)) }

pub fn rows(paper: Extent) -> List<List<Tile>> {
  // No sheet is wasted on what its neighbour already shows.
  claim every row in result {
    every tile in row {
      (tile.column == 0 or tile.column * column_step + overlap < paper.width)
        and (tile.row == 0 or tile.row * row_step + overlap < paper.height)
    }
  }

  List.filled_by(sheets_along(paper.height, row_step), row => {
    List.filled_by(sheets_along(paper.width, column_step), column => Tile { row, column })
  })
}

pub fn tiles(paper: Extent) -> List<Tile> { rows(paper).flat_map(row => row) }

pub proof fn every_millimetre_is_printed(paper: Extent, x: Length, y: Length) {
  require x < paper.width and y < paper.height
  claim any tile in tiles(paper) { tile.area().holds(Area { x, y, width: 1, height: 1 }) }

  row = rows(paper)[min(y / row_step, rows(paper).size - 1)]
  tile = row[min(x / column_step, row.size - 1)]
  prove tiles(paper).has(tile)
}
