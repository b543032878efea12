// A layout says where everything goes on one paper, whether that's a scroll or a strip.
import ./arrangement { Parts, Style, are_apart_in, are_level, listed }
import ./block { Block, Cell }
import ./geometry { Area, Direction, Extent, Length }
import ./range { Range }
import ./script { Passages, Script, is_within_limit }

pub const margin_range = Range { least: 0, most: 500 }
pub type Margin = Int where margin_range.least <= it <= margin_range.most

pub data Margins { top: Margin = 50, bottom: Margin = 40, sides: Margin = 30 }

// The smallest paper that leaves these margins around `content`.
pub fn Margins.around(self, content: Extent) -> Extent {
  Extent { width: content.width + 2 * @sides, height: content.height + @top + @bottom }
}

// Everything is measured from the paper's top left corner. `content` surrounds all the parts.
pub data Layout {
  paper: Extent,
  content: Area,
  passages: Passages,
  areas: Parts<Area>,
  vacancies: List<Area>,
}

pub fn Layout.cells(self) -> List<Cell> {
  @passages.word.cells + @passages.first.cells + @passages.second.cells + @passages.dedication.cells
}

// The percentage of the space between the margins that the composition spans.
pub fn Layout.fill(self, margins: Margins) -> Int {
  border = margins.around(Extent {})
  room = (@paper.width - border.width) * (@paper.height - border.height)
  if room == 0 { 0 } else { @content.width * @content.height * 100 / room }
}

// The positions that `line` leaves empty, if it's the shorter line of a couplet.
pub fn vacancies_in(line: Block, other: Block) -> List<Area> {
  if line.cells.is_empty() or line.cells.size >= other.cells.size { return [] }
  (right, down) = (line.area.x - other.area.x, line.area.y - other.area.y)
  other.cells[line.cells.size..].map(cell => Area {
    ..cell.area,
    x: cell.area.x + right,
    y: cell.area.y + down,
  })
}

pub spec fn keeps_margins(area: Area, paper: Extent, margins: Margins) -> Bool {
  area.x >= margins.sides
    and area.x + area.width <= paper.width - margins.sides
    and area.y >= margins.top
    and area.y + area.height <= paper.height - margins.bottom
}

// Every syllable is there at a size that she can write, and each seal has a space of its true size.
// All of them are inside the margins, and none is on top of another.
pub spec fn Layout.holds(self, script: Script, margins: Margins) -> Bool {
  @passages.follow(script)
    and @passages.keep_to(script.largest)
    and @passages.word.area == @areas.word
    and @passages.first.area == @areas.first
    and @passages.second.area == @areas.second
    and @passages.dedication.area == @areas.dedication
    and @areas.opening.extent() == script.seals.opening
    and @areas.name.extent() == script.seals.name
    and @areas.studio.extent() == script.seals.studio
    and are_apart_in(listed(@areas), @content)
    and keeps_margins(@content, @paper, margins)
}

pub spec fn Layout.aligns_couplet(self, direction: Direction) -> Bool {
  (first, second) = (@passages.first.cells, @passages.second.cells)
  every i in 0..min(first.size, second.size) {
    are_level(first[i].area, second[i].area, direction)
      and first[i].baseline == second[i].baseline
      and first[i].size == second[i].size
  }
}

// Each passage reads the way that she asked, and a couplet's first line comes before its second.
pub spec fn Layout.reads_in_order(self, style: Style) -> Bool {
  @passages.read_in_order(style) and every one in @passages.first.cells {
    every other in @passages.second.cells {
      one.area.is_a_line_before(other.area, style.couplet, style.is_from_right)
    }
  }
}

// One side of the paper usually has room left over. Some of it goes into the gaps, but never so
// much that the parts stop belonging together.
pub fn air_for(spare: Int, unit: Length) -> Length { min(max(spare, 0) / 4, unit * 3 / 2) }

// What would spoil a sheet of good paper never happens to any one syllable.
pub proof fn no_syllable_is_spoiled(layout: Layout, script: Script, margins: Margins) {
  require layout.holds(script, margins)

  // None is missing from the list that's drawn, or is there twice.
  claim layout.cells().map(cell => cell.syllable)
    == script.word + script.first + script.second + script.dedication.flat_map(it => it)

  // None is written over another.
  claim every later, cell in layout.cells() {
    every earlier in 0..later { layout.cells()[earlier].area.is_clear_of(cell.area) }
  }

  // None is too small or too large to write, or runs into a margin or a seal.
  claim every cell in layout.cells() {
    cell.size >= script.smallest
      and is_within_limit(cell.size, script.largest)
      and cell.holds_its_ink()
      and keeps_margins(cell.area, layout.paper, margins)
      and cell.area.is_clear_of(layout.areas.opening)
      and cell.area.is_clear_of(layout.areas.name)
      and cell.area.is_clear_of(layout.areas.studio)
  }
}
