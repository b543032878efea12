// Writes out all that goes on a scroll, at one size and with no paper in mind.
import ./arrangement { Parts, Spacing, Style, arrange }
import ./block { Block, Syllable }
import ./dedication { Dedication, leeway }
import ./geometry { Extent, Length }
import ./lines { Hand }

// A dedication's letters are this many hundredths of the couplet's, if the brush allows.
const dedication_percent = 52

// However small the rest is, a dedication's lines may be this many times its letter size.
pub const dedication_measure = 12

// A seal that isn't used is empty.
pub data Seals { opening: Extent = Extent {}, name: Extent = Extent {}, studio: Extent = Extent {} }

// `smallest` is the height of the smallest capital that her finest brush can write, and
// `largest` that of the tallest that she can, if she has a limit.
pub data Script {
  word: List<Syllable> = [],
  first: List<Syllable> = [],
  second: List<Syllable> = [],
  dedication: List<List<Syllable>> = [],
  seals: Seals = Seals {},
  style: Style = Style {},
  smallest: Length,
  largest: Length? = none,
}

pub spec fn is_within_limit(size: Int, largest: Length?) -> Bool {
  if largest is some(limit) { size <= limit }
}

pub fn Script.without_limit(self) -> Script { Script { ..self, largest: none } }

// No size is left to write in if her largest is under her smallest.
pub fn Script.can_be_written(self) -> Bool {
  claim result == is_within_limit(@smallest, @largest)

  @smallest <= (@largest else @smallest)
}

pub fn Script.has_couplet(self) -> Bool { not (@first.is_empty() and @second.is_empty()) }

fn Script.has_small_writing(self) -> Bool { @has_couplet() or not @dedication.is_empty() }

pub fn Script.is_blank(self) -> Bool {
  claim result == (@word.size + @first.size + @second.size + @dedication.size == 0)

  @word.is_empty() and not @has_small_writing()
}

// Every size follows from the main word's, even if there's no such word. This is the last at which
// the tallest letters that there are keep to her limit.
pub fn Script.word_size_limit(self) -> Length? {
  largest = try @largest
  if not @word.is_empty() { return largest }
  unit = if @has_couplet() { largest } else { (largest * 100 + 99) / dedication_percent }
  (unit + 1) * @style.emphasis - 1
}

pub spec fn Script.allows(self, word_size: Length) -> Bool {
  @can_be_written() and is_within_limit(word_size, @word_size_limit())
}

// The main word keeps its emphasis even when the other letters are as small as they can be, unless
// it would then be too large for her to write.
pub fn Script.least_word_size(self) -> Length {
  claim result >= @smallest
  claim if @can_be_written() { @allows(result) }

  emphasized = if @has_small_writing() { @smallest * @style.emphasis } else { @smallest }
  limit = @word_size_limit() else return emphasized
  max(@smallest, min(emphasized, limit))
}

pub fn Script.is_emphasis_cut(self) -> Bool {
  @least_word_size() < @without_limit().least_word_size()
}

pub data Passages { word: Block, first: Block, second: Block, dedication: Block }

// The block has just these syllables, in this order, and none is too small for the brush.
pub spec fn is_written(block: Block, syllables: [Syllable], smallest: Int) -> Bool {
  block.cells.size == syllables.size
    and every i, cell in block.cells { cell.syllable == syllables[i] and cell.size >= smallest }
}

pub spec fn Passages.follow(self, script: Script) -> Bool {
  is_written(@word, script.word, script.smallest)
    and is_written(@first, script.first, script.smallest)
    and is_written(@second, script.second, script.smallest)
    and is_written(@dedication, script.dedication.flat_map(it => it), script.smallest)
}

spec fn keeps_to(block: Block, largest: Length?) -> Bool {
  every cell in block.cells { is_within_limit(cell.size, largest) }
}

// No letter is too large for the brush.
pub spec fn Passages.keep_to(self, largest: Length?) -> Bool {
  keeps_to(@word, largest)
    and keeps_to(@first, largest)
    and keeps_to(@second, largest)
    and keeps_to(@dedication, largest)
}

pub spec fn Passages.read_in_order(self, style: Style) -> Bool {
  @word.reads_as_line(style.word)
    and @first.reads_as_line(style.couplet)
    and @second.reads_as_line(style.couplet)
    and @dedication.reads_as_paragraph(style.dedication, style.is_from_right)
}

pub fn Passages.sizes(self, seals: Seals) -> Parts<Extent> {
  Parts {
    word: @word.area.extent(),
    first: @first.area.extent(),
    second: @second.area.extent(),
    dedication: @dedication.area.extent(),
    opening: seals.opening,
    name: seals.name,
    studio: seals.studio,
  }
}

pub fn Script.verse_size(self, word_size: Length) -> Length {
  max(@smallest, word_size / @style.emphasis)
}

// With no main word, a size that isn't a multiple of the emphasis gives the same letters as the
// last.
pub fn Script.is_new_size(self, word_size: Length) -> Bool {
  not @word.is_empty() or word_size == @least_word_size() or word_size % @style.emphasis == 0
}

// The main word and the couplet, with no dedication yet.
pub fn Script.write_body(self, word_size: Length) -> Passages {
  word = lines.single(@word, Hand(@word, word_size, @style.word))
  (first, second) = lines.paired(@first, @second, @verse_size(word_size), @style.couplet)
  Passages { word, first, second, dedication: Block.empty() }
}

// The dedication and its seals usually wrap to the length of what they sit beside.
pub fn Script.dedication_beside(self, body: Passages, word_size: Length) -> Dedication {
  (unit, direction) = (@verse_size(word_size), @style.dedication)
  size = max(@smallest, unit * dedication_percent / 100)
  beside = arrange(body.sizes(@seals), @style, Spacing { unit }).extent.along(direction)
  seals = @seals.name.along(direction) + @seals.studio.along(direction) + unit / 2
  usual_limit = max(beside - seals, size * dedication_measure)
  Dedication {
    typed: @dedication,
    size,
    direction,
    is_from_right: @style.is_from_right,
    usual_limit,
    leeway: leeway(size > @smallest, word_size > @least_word_size()),
  }
}

// All of the script is written out, and is ready to be put on a paper.
pub spec fn Passages.are_ready(self, script: Script) -> Bool {
  @follow(script)
    and @read_in_order(script.style)
    and @word.is_at_origin()
    and @dedication.is_at_origin()
    and lines.are_paired(@first, @second)
}

pub fn Script.write(self, word_size: Length) -> Passages {
  proved require word_size >= @smallest
  claim result.are_ready(self)
  claim if @allows(word_size) { result.keep_to(@largest) }

  body = @write_body(word_size)
  dedication = @dedication_beside(body, word_size)
  Passages { ..body, dedication: dedication.write(dedication.usual_limit) }
}
