// A block is some syllables, each in a cell of its own.
import ./geometry { Area, Direction, Length }

// How far a syllable's ink reaches, tone marks included, in hundredths of a capital's height. It
// rises above the baseline, and drops below it.
pub data Syllable { text: Text, width: Length, rise: Length, drop: Length }

pub spec fn fits_in(hundredths: Int, size: Int, millimetres: Int) -> Bool {
  hundredths * size <= millimetres * 100
}

// Converts hundredths of a letter size to millimetres, rounding up so that ink is never cut off.
pub fn scaled(hundredths: Length, size: Length) -> Length {
  claim fits_in(hundredths, size, result) and not fits_in(hundredths, size, result - 1)

  (hundredths * size + 99) / 100
}

// `size` is the height of a capital, and `baseline` is measured from the top of the cell.
pub data Cell { syllable: Syllable, size: Length, area: Area, baseline: Length }

pub spec fn Cell.holds_its_ink(self) -> Bool {
  fits_in(@syllable.width, @size, @area.width)
    and fits_in(@syllable.rise, @size, @baseline)
    and fits_in(@syllable.drop, @size, @area.height - @baseline)
}

// Each cell holds its ink, is inside the area, and is clear of all the others.
pub spec fn are_well_placed(cells: [Cell], area: Area) -> Bool {
  every i, cell in cells {
    cell.holds_its_ink()
      and area.holds(cell.area)
      and every earlier in 0..i { cells[earlier].area.is_clear_of(cell.area) }
  }
}

pub type Block { pub readonly area: Area, pub readonly cells: List<Cell> }
  claim are_well_placed(@cells, @area)

pub fn Block.new(area: Area, take cells: List<Cell>) -> Block {
  proved require are_well_placed(cells, area)

  Block { area, cells }
}

pub fn Block.empty() -> Block { Block { area: Area {}, cells: [] } }

pub spec fn Block.is_at_origin(self) -> Bool { @area.x == 0 and @area.y == 0 }

// The block has just these syllables, in this order and at this size.
pub spec fn Block.spells(self, syllables: [Syllable], size: Int) -> Bool {
  @cells.size == syllables.size and every i in 0..syllables.size {
    @cells[i].syllable == syllables[i] and @cells[i].size == size
  }
}

spec fn Cell.leads_to(self, next: Cell, direction: Direction) -> Bool {
  @area.leads_to(next.area, direction) and @baseline == next.baseline
}

// A reader meets the cells in the order of the list, along a single line.
pub spec fn Block.reads_as_line(self, direction: Direction) -> Bool {
  every later in 0..@cells.size {
    every earlier in 0..later { @cells[earlier].leads_to(@cells[later], direction) }
  }
}

// A reader meets the cells in the order of the list, a line at a time.
pub spec fn Block.reads_as_paragraph(self, direction: Direction, is_from_right: Bool) -> Bool {
  every later in 0..@cells.size {
    every earlier in 0..later {
      @cells[earlier].leads_to(@cells[later], direction)
        or @cells[earlier].area.is_a_line_before(@cells[later].area, direction, is_from_right)
    }
  }
}

pub fn Cell.moved(self, right: Length, down: Length) -> Cell {
  Cell { ..self, area: @area.moved(right, down) }
}

pub fn Block.moved(self, right: Length, down: Length) -> Block {
  claim result.area == @area.moved(right, down) and result.cells.size == @cells.size
  claim every i in 0..@cells.size { result.cells[i] == @cells[i].moved(right, down) }

  Block { area: @area.moved(right, down), cells: @cells.map(cell => cell.moved(right, down)) }
}

// The new block reaches from the origin to the far edges of both.
pub fn Block.followed_by(take self, next: Block) -> Block {
  proved require @area.is_clear_of(next.area)
  claim result.cells == @cells + next.cells and result.is_at_origin()

  width = max(@area.right(), next.area.right())
  height = max(@area.bottom(), next.area.bottom())
  Block { area: Area { width, height }, cells: @cells + next.cells }
}
