// Puts a strip's draft on its paper, and says what a finished pair of strips is like.
import ./arrangement { Parts, within }
import ./block { Block }
import ./geometry { Area, Extent }
import ./layout { Layout, Margins, air_for }
import ./script { Passages, Script, is_within_limit }
import ./shares { first_strip, second_strip }
import ./strip_draft { StripDraft, are_stacked, reach }

pub data Strips { first: Layout, second: Layout }

// The strip holds its share, with the line in the middle, to half a millimetre. The seals and the
// dedication are all on one side of that.
pub spec fn is_strip(layout: Layout, share: Script, margins: Margins, is_left: Bool) -> Bool {
  areas = layout.areas
  layout.holds(share, margins)
    and layout.passages.read_in_order(share.style)
    and are_stacked(areas.opening, areas.dedication, areas.name, areas.studio)
    and is_flanked(layout.passages.first, areas, layout.paper, is_left)
    and is_flanked(layout.passages.second, areas, layout.paper, is_left)
}

spec fn is_flanked(line: Block, areas: Parts<Area>, paper: Extent, is_left: Bool) -> Bool {
  every cell in line.cells {
    0 <= paper.width - 2 * cell.area.x - cell.area.width <= 1
      and every area in [areas.opening, areas.dedication, areas.name, areas.studio] {
        area.is_a_line_before(cell.area, :downward, not is_left)
      }
  }
}

// Hung with their tops level, the strips have each position at one baseline and one letter size.
pub spec fn are_matched(first: Layout, second: Layout) -> Bool {
  (one, other) = (first.passages.first.cells, second.passages.second.cells)
  first.paper == second.paper and every i in 0..min(one.size, other.size) {
    one[i].area.y + one[i].baseline == other[i].area.y + other[i].baseline
      and one[i].size == other[i].size
  }
}

pub spec fn are_strips_of(first: Layout, second: Layout, script: Script, margins: Margins) -> Bool {
  is_strip(first, first_strip(script), margins, not script.style.is_from_right)
    and is_strip(second, second_strip(script), margins, script.style.is_from_right)
    and are_matched(first, second)
}

spec fn is_lowered(line: Block, written: Block, top: Int) -> Bool {
  line.cells.size == written.cells.size and every i, cell in line.cells {
    cell.area.y == written.cells[i].area.y + top
      and cell.baseline == written.cells[i].baseline
      and cell.size == written.cells[i].size
  }
}

// Where the line goes depends only on the column and the paper, so no aside can move it.
pub fn place_strip(
  draft: StripDraft,
  margins: Margins,
  paper: Extent,
  is_left: Bool,
  is_low: Bool,
) -> Layout {
  proved require paper.holds(draft.paper_needed(margins))
    and is_within_limit(draft.size, draft.share.largest)
  claim result.paper == paper and is_strip(result, draft.share, margins, is_left)
  spec top = margins.top + (paper.height - margins.top - margins.bottom - draft.column.height) / 2
  claim is_lowered(result.passages.first, draft.passages.first, top)
  claim is_lowered(result.passages.second, draft.passages.second, top)

  room = paper.height - margins.top - margins.bottom
  column = draft.column.at(
    (paper.width - draft.column.width) / 2,
    margins.top + (room - draft.column.height) / 2,
  )

  // Spare paper lifts the aside past the head of the line, or lowers it past the foot.
  aside = draft.aside(draft.passages.dedication.area.extent())
  (width, height) = (aside.extent.width, aside.extent.height)
  spare = paper.height - draft.paper_needed(margins).height
  inset = spare / 2 - if height == 0 { 0 } else { air_for(spare, draft.size) }
  out = reach(aside.extent, draft.size)
  beside = aside.extent.at(
    if is_left { column.x - out } else { column.right() + out - width },
    margins.top + if is_low { room - inset - height } else { inset },
  )

  dedication = within(aside.dedication, beside)
  passages = Passages {
    word: draft.passages.word.moved(column.x, column.y),
    first: draft.passages.first.moved(column.x, column.y),
    second: draft.passages.second.moved(column.x, column.y),
    dedication: draft.passages.dedication.moved(dedication.x, dedication.y),
  }

  areas = Parts {
    word: passages.word.area,
    first: passages.first.area,
    second: passages.second.area,
    dedication,
    opening: within(aside.opening, beside),
    name: within(aside.name, beside),
    studio: within(aside.studio, beside),
  }

  Layout { paper, content: column.spanning(beside), passages, areas, vacancies: [] }
}
