// Spaces a line of syllables, or the two lines of a couplet.
import ./block { Block, Cell, Syllable, fits_in, scaled }
import ./geometry { Area, Direction, Extent, Length }

// The space between syllables, in hundredths of the letter size.
pub table syllable_gap(direction: Direction) -> Length {
  :across   => 36
  :downward => 14
}

// How a passage is written. Each of its cells has room for its highest and its lowest ink.
pub data Hand { size: Length, direction: Direction, rise: Length, drop: Length }

pub spec fn Hand.suits(self, syllables: [Syllable]) -> Bool {
  every syllable in syllables {
    fits_in(syllable.rise, @size, @rise) and fits_in(syllable.drop, @size, @drop)
  }
}

pub fn Hand.new(syllables: [Syllable], size: Length, direction: Direction) -> Hand {
  claim result.suits(syllables) and result.size == size and result.direction == direction

  rise = syllables.map(syllable => scaled(syllable.rise, size)).max() else 0
  drop = syllables.map(syllable => scaled(syllable.drop, size)).max() else 0
  Hand { size, direction, rise, drop }
}

// The empty positions of a line, as they'd be ruled in pencil.
type Ruling { area: Area, slots: List<Area> }
  claim every slot in @slots { @area.holds(slot) }
  claim every later in 0..@slots.size {
    every earlier in 0..later { @slots[earlier].is_clear_of(@slots[later]) }
  }

fn rule(widths: [Length], hand: Hand) -> Ruling {
  claim result.area.x == 0 and result.area.y == 0 and result.slots.size == widths.size
  claim every i, slot in result.slots {
    slot.width >= widths[i] and slot.height == hand.rise + hand.drop
  }

  claim every later in 0..result.slots.size {
    every earlier in 0..later {
      result.slots[earlier].leads_to(result.slots[later], hand.direction)
    }
  }

  claim if hand.direction == :downward {
    result.area.height >= widths.size * (hand.rise + hand.drop)
      and every slot in result.slots { slot.x == 0 and slot.width == result.area.width }
  }

  gap = scaled(syllable_gap(hand.direction), hand.size)
  (widest, height) = (widths.max() else 0, hand.rise + hand.drop)
  var area = Area {}, slots = List<Area>()
  for width in widths {
    start = if slots.is_empty() { 0 } else { area.extent().along(hand.direction) + gap }
    slot = match hand.direction {
      :across => Area { x: start, width, height }
      :downward => Area { y: start, width: widest, height }
    }

    area = Area { width: max(area.width, slot.right()), height: max(area.height, slot.bottom()) }
    slots.push(slot)
  }

  Ruling { area, slots }
}

fn Ruling.filled(self, syllables: [Syllable], hand: Hand) -> Block {
  proved require hand.suits(syllables) and syllables.size <= @slots.size
  proved require every i, syllable in syllables {
    fits_in(syllable.width, hand.size, @slots[i].width)
      and @slots[i].height == hand.rise + hand.drop
  }

  claim result.spells(syllables, hand.size)
  claim result.area == if syllables.is_empty() { Area {} } else { @area }
  claim every i, cell in result.cells { cell.area == @slots[i] and cell.baseline == hand.rise }

  if syllables.is_empty() { return Block.empty() }
  var cells = List<Cell>()
  for i, syllable in syllables {
    cells.push(Cell { syllable, size: hand.size, area: @slots[i], baseline: hand.rise })
  }

  Block(@area, cells)
}

pub fn single(syllables: [Syllable], hand: Hand) -> Block {
  proved require hand.suits(syllables)
  claim result.spells(syllables, hand.size) and result.is_at_origin()
  claim result.reads_as_line(hand.direction)

  rule(syllables.map(syllable => scaled(syllable.width, hand.size)), hand).filled(syllables, hand)
}

fn width_at(line: [Syllable], position: Int, size: Length) -> Length {
  if line.get(position) is some(syllable) { scaled(syllable.width, size) } else { 0 }
}

// Laid one on the other, the lines match position by position.
pub spec fn are_paired(first: Block, second: Block) -> Bool {
  first.is_at_origin()
    and second.is_at_origin()
    and (first.cells.is_empty() or second.cells.is_empty() or first.area == second.area)
    and every i in 0..min(first.cells.size, second.cells.size) {
      first.cells[i].area == second.cells[i].area
        and first.cells[i].baseline == second.cells[i].baseline
        and first.cells[i].size == second.cells[i].size
    }
}

// Each cell is as wide as the column, which is long enough for this many of them.
pub spec fn is_column(line: Block, positions: Int) -> Bool {
  every cell in line.cells {
    cell.area.x == line.area.x
      and cell.area.width == line.area.width
      and line.area.height >= positions * cell.area.height
  }
}

// Both lines are written on the same ruling, so they can't drift apart. The shorter one just leaves
// its last positions empty.
pub fn paired(
  first: [Syllable],
  second: [Syllable],
  size: Length,
  direction: Direction,
) -> (Block, Block) {
  claim result.0.spells(first, size) and result.1.spells(second, size)
  claim are_paired(result.0, result.1)
  claim result.0.reads_as_line(direction) and result.1.reads_as_line(direction)

  spec positions = max(first.size, second.size)
  claim if direction == :downward {
    is_column(result.0, positions) and is_column(result.1, positions)
  }

  (one, other) = (Hand(first, size, direction), Hand(second, size, direction))
  hand = Hand { ..one, rise: max(one.rise, other.rise), drop: max(one.drop, other.drop) }
  widths: List<Length> = List.filled_by(max(first.size, second.size), position => {
    max(width_at(first, position, size), width_at(second, position, size))
  })

  ruling = rule(widths, hand)
  (ruling.filled(first, hand), ruling.filled(second, hand))
}
