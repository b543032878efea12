// Decides which syllables each printed sheet draws.
import ./block { Cell }
import ./geometry { Area }
import ./layout { Layout }
import ./proposal { Proposal, no_piece_is_spoiled }
import ./shares { Piece }
import ./tiling { Tile, every_millimetre_is_printed, tiles }

pub data GuideSheet { tile: Tile, cells: List<Cell> }

pub fn sheets_for(layout: Layout) -> List<GuideSheet> {
  claim tiles(layout.paper) returns _ and result.map(sheet => sheet.tile) == tiles(layout.paper)
  claim every sheet in result {
    sheet.cells == layout.cells().filter(cell => not cell.area.is_clear_of(sheet.tile.area()))
  }

  cells = layout.cells()
  var sheets = List<GuideSheet>()
  for tile in tiles(layout.paper) {
    area = tile.area()
    sheets.push(GuideSheet { tile, cells: cells.filter(cell => cell.area.overlaps(area)) })
  }

  sheets
}

// Each millimetre of a syllable is on a sheet. Where sheets overlap, it's drawn on all of them, so
// it doesn't matter which she tapes on top.
pub proof fn no_syllable_has_a_hole(proposal: Proposal, piece: Piece, cell: Cell, spot: Area) {
  require proposal.pieces().has(piece) and piece.layout.cells().has(cell)
  require spot.width == 1 and spot.height == 1 and cell.area.holds(spot)
  claim any sheet in sheets_for(piece.layout) { sheet.tile.area().holds(spot) }
  claim every sheet in sheets_for(piece.layout) {
    if sheet.tile.area().holds(spot) { sheet.cells.has(cell) }
  }

  no_piece_is_spoiled(proposal, piece)
  every_millimetre_is_printed(piece.layout.paper, spot.x, spot.y)
}
