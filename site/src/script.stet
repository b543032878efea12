// A script is all that's to be written, and its passages are that written out at some size.
import ./arrangement { Parts, Style }
import ./block { Block, Syllable }
import ./geometry { Extent, Length }
import ./lines

// A seal that isn't used is empty.
pub data Seals { opening: Extent = Extent {}, name: Extent = Extent {}, studio: Extent = Extent {} }

// `smallest` is the height of the smallest capital that her finest brush can write, and
// `largest` that of the tallest that she can, if she has a limit.
pub data Script {
  word: List<Syllable> = [],
  first: List<Syllable> = [],
  second: List<Syllable> = [],
  dedication: List<List<Syllable>> = [],
  seals: Seals = Seals {},
  style: Style = Style {},
  smallest: Length,
  largest: Length? = none,
}

pub spec fn is_within_limit(size: Int, largest: Length?) -> Bool {
  if largest is some(limit) { size <= limit }
}

pub fn Script.without_limit(self) -> Script { Script { ..self, largest: none } }

// No size is left to write in if her largest is under her smallest.
pub fn Script.can_be_written(self) -> Bool {
  claim result == is_within_limit(@smallest, @largest)

  @smallest <= (@largest else @smallest)
}

pub fn Script.has_couplet(self) -> Bool { not (@first.is_empty() and @second.is_empty()) }

pub fn Script.has_small_writing(self) -> Bool { @has_couplet() or not @dedication.is_empty() }

pub fn Script.is_blank(self) -> Bool {
  claim result == (@word.size + @first.size + @second.size + @dedication.size == 0)

  @word.is_empty() and not @has_small_writing()
}

pub data Passages { word: Block, first: Block, second: Block, dedication: Block }

// The block has just these syllables, in this order, and none is too small for the brush.
pub spec fn is_written(block: Block, syllables: [Syllable], smallest: Int) -> Bool {
  block.cells.size == syllables.size
    and every i, cell in block.cells { cell.syllable == syllables[i] and cell.size >= smallest }
}

pub spec fn Passages.follow(self, script: Script) -> Bool {
  is_written(@word, script.word, script.smallest)
    and is_written(@first, script.first, script.smallest)
    and is_written(@second, script.second, script.smallest)
    and is_written(@dedication, script.dedication.flat_map(it => it), script.smallest)
}

spec fn keeps_to(block: Block, largest: Length?) -> Bool {
  every cell in block.cells { is_within_limit(cell.size, largest) }
}

// No letter is too large for the brush.
pub spec fn Passages.keep_to(self, largest: Length?) -> Bool {
  keeps_to(@word, largest)
    and keeps_to(@first, largest)
    and keeps_to(@second, largest)
    and keeps_to(@dedication, largest)
}

pub spec fn Passages.read_in_order(self, style: Style) -> Bool {
  @word.reads_as_line(style.word)
    and @first.reads_as_line(style.couplet)
    and @second.reads_as_line(style.couplet)
    and @dedication.reads_as_paragraph(style.dedication, style.is_from_right)
}

pub fn Passages.sizes(self, seals: Seals) -> Parts<Extent> {
  Parts {
    word: @word.area.extent(),
    first: @first.area.extent(),
    second: @second.area.extent(),
    dedication: @dedication.area.extent(),
    opening: seals.opening,
    name: seals.name,
    studio: seals.studio,
  }
}

// All of the script is written out, and is ready to be put on a paper.
pub spec fn Passages.are_ready(self, script: Script) -> Bool {
  @follow(script)
    and @read_in_order(script.style)
    and @word.is_at_origin()
    and @dedication.is_at_origin()
    and lines.are_paired(@first, @second)
}
