// Fits a couplet to a pair of strips, with the dedication and the seals beside its lines.
import ./arrangement { Parts, Spacing, Style, are_apart_in, arrange_signature, within }
import ./block { Block, Cell, fits_in }
import ./dedication { Dedication, leeway }
import ./geometry { Area, Extent, Length, join }
import ./layout { Layout, Margins, air_for, vacancies_in }
import ./lines
import ./script { Passages, Script, Seals, dedication_measure, is_within_limit }

// A dedication's letters are this many hundredths of the couplet's, if the brush allows.
const dedication_percent = 25

// How many of the dedication's lines go on the first strip.
fn opening_lines(script: Script) -> Int {
  if script.dedication.size > 1 { 1 } else { 0 }
}

fn strip_style(script: Script) -> Style {
  Style { couplet: :downward, dedication: :downward, is_from_right: script.style.is_from_right }
}

// Each piece has a script of its own, with just its share of the whole.
pub fn first_strip(script: Script) -> Script {
  Script {
    first: script.first,
    dedication: script.dedication[..opening_lines(script)],
    seals: Seals { opening: script.seals.opening },
    style: strip_style(script),
    smallest: script.smallest,
    largest: script.largest,
  }
}

pub fn second_strip(script: Script) -> Script {
  Script {
    second: script.second,
    dedication: script.dedication[opening_lines(script)..],
    seals: Seals { name: script.seals.name, studio: script.seals.studio },
    style: strip_style(script),
    smallest: script.smallest,
    largest: script.largest,
  }
}

pub fn headpiece(script: Script) -> Script {
  Script {
    word: script.word,
    style: Style { word: script.style.word },
    smallest: script.smallest,
    largest: script.largest,
  }
}

// One strip, with no paper in mind. `column` is the room for a line, and is the same on both.
type Draft { share: Script, size: Length, column: Extent, passages: Passages }
  claim @passages.follow(@share) and @passages.read_in_order(@share.style)
  claim if is_within_limit(@size, @share.largest) { @passages.keep_to(@share.largest) }
  claim @passages.word.area == Area {} and @passages.dedication.is_at_origin()
  claim is_one_line(@passages.first, @passages.second, @column)

spec fn spans(line: Block, column: Extent) -> Bool {
  column.at(0, 0).holds(line.area)
    and line.is_at_origin()
    and every cell in line.cells { cell.area.x == 0 and cell.area.width == column.width }
}

spec fn is_one_line(first: Block, second: Block, column: Extent) -> Bool {
  spans(first, column)
    and spans(second, column)
    and (first.area == Area {} or second.area == Area {})
}

// The dedication and its seals usually wrap to the length of the line that they stand beside.
fn dedication_beside(share: Script, column: Extent, size: Length) -> Dedication {
  small = max(share.smallest, size * dedication_percent / 100)
  seals = share.seals.opening.height + share.seals.name.height + share.seals.studio.height
  Dedication {
    typed: share.dedication,
    size: small,
    direction: share.style.dedication,
    is_from_right: share.style.is_from_right,
    usual_limit: max(column.height - seals - size / 4, small * dedication_measure),
    leeway: leeway(small > share.smallest, size > share.smallest),
  }
}

fn draft(take share: Script, first: Block, second: Block, column: Extent, size: Length) -> Draft {
  proved require share.word.is_empty() and is_one_line(first, second, column)
  proved require first.spells(share.first, size)
    and second.spells(share.second, size)
    and size >= share.smallest
  proved require first.reads_as_line(share.style.couplet)
    and second.reads_as_line(share.style.couplet)
  claim result.share == share and result.size == size and result.column == column
  claim result.passages.first == first and result.passages.second == second

  usual = dedication_beside(share, column, size)
  dedication = usual.write(usual.usual_limit)
  passages = Passages { word: Block.empty(), first, second, dedication }
  Draft { share, size, column, passages }
}

proof fn column_is_long_enough(cell: Cell, positions: Int, height: Int) {
  require cell.holds_its_ink() and positions >= 0 and height >= positions * cell.area.height
  claim fits_in(positions * (cell.syllable.rise + cell.syllable.drop), cell.size, height)
}

fn write(script: Script, size: Length) -> (Draft, Draft) {
  proved require size >= script.smallest
  claim has_room_for_lines(result.0.column, script, size) and result.0.column == result.1.column

  (first, second) = lines.paired(script.first, script.second, size, :downward)
  column = if first.cells.is_empty() { second.area.extent() } else { first.area.extent() }
  spec positions = max(script.first.size, script.second.size)
  prove every cell in first.cells + second.cells {
    fits_in(positions * (cell.syllable.rise + cell.syllable.drop), size, column.height)
  } by {
    column_is_long_enough(cell, positions, column.height)
  }

  (
    draft(first_strip(script), first, Block.empty(), column, size),
    draft(second_strip(script), Block.empty(), second, column, size),
  )
}

spec fn are_stacked(opening: Area, dedication: Area, name: Area, studio: Area) -> Bool {
  opening.y + opening.height <= dedication.y
    and dedication.y + dedication.height <= name.y
    and name.y + name.height <= studio.y
}

// What stands beside a line, from the top down.
data Aside { extent: Extent, opening: Area, dedication: Area, name: Area, studio: Area }

fn Draft.aside(self, dedication: Extent) -> Aside {
  claim result.dedication.extent() == dedication
  claim result.opening.extent() == @share.seals.opening
  claim result.name.extent() == @share.seals.name and result.studio.extent() == @share.seals.studio
  claim are_apart_in(
    [result.opening, result.dedication, result.name, result.studio],
    result.extent.at(0, 0),
  )
  claim are_stacked(result.opening, result.dedication, result.name, result.studio)

  sizes = Parts { ..@passages.sizes(@share.seals), dedication }
  signature = arrange_signature(sizes, :downward, Spacing { unit: @size / 2 })
  whole = join(@share.seals.opening, signature.extent, :downward, @size / 4)
  Aside {
    extent: whole.extent,
    opening: whole.first,
    dedication: within(signature.dedication, whole.second),
    name: within(signature.name, whole.second),
    studio: within(signature.studio, whole.second),
  }
}

// How far the aside reaches from the line's edge.
fn reach(aside: Extent, size: Length) -> Length {
  if aside.width == 0 { 0 } else { aside.width + size / 3 + 2 }
}

// A line stays in the middle of its strip, so its inner side is left as much room as its outer one.
fn Draft.paper_needed_with(self, dedication: Extent, margins: Margins) -> Extent {
  aside = @aside(dedication).extent
  margins.around(Extent {
    width: @column.width + 2 * reach(aside, @size),
    height: max(@column.height, aside.height),
  })
}

fn Draft.paper_needed(self, margins: Margins) -> Extent {
  @paper_needed_with(@passages.dedication.area.extent(), margins)
}

// Rewraps the dedication if that's what it takes to fit the paper.
fn Draft.fitted(take self, margins: Margins, paper: Extent) -> Draft? {
  claim if paper.holds(@paper_needed(margins)) { result == self }
  claim if result is some(found) {
    paper.holds(found.paper_needed(margins))
      and found.share == @share
      and found.size == @size
      and found.column == @column
      and found.passages.first == @passages.first
      and found.passages.second == @passages.second
  }

  if paper.holds(@paper_needed(margins)) { return self }
  dedication = try dedication_beside(@share, @column, @size)
    .rewrap(paper, extent => @paper_needed_with(extent, margins))
  Draft { ..self, passages: Passages { ..@passages, dedication } }
}

// The strip holds its share, with the line in the middle, to half a millimetre. The seals and the
// dedication are all on one side of that.
pub spec fn is_strip(layout: Layout, share: Script, margins: Margins, is_left: Bool) -> Bool {
  areas = layout.areas
  layout.holds(share, margins)
    and layout.passages.read_in_order(share.style)
    and are_stacked(areas.opening, areas.dedication, areas.name, areas.studio)
    and is_flanked(layout.passages.first, areas, layout.paper, is_left)
    and is_flanked(layout.passages.second, areas, layout.paper, is_left)
}

spec fn is_flanked(line: Block, areas: Parts<Area>, paper: Extent, is_left: Bool) -> Bool {
  every cell in line.cells {
    0 <= paper.width - 2 * cell.area.x - cell.area.width <= 1
      and every area in [areas.opening, areas.dedication, areas.name, areas.studio] {
        area.is_a_line_before(cell.area, :downward, not is_left)
      }
  }
}

spec fn is_lowered(line: Block, written: Block, top: Int) -> Bool {
  line.cells.size == written.cells.size and every i, cell in line.cells {
    cell.area.y == written.cells[i].area.y + top
      and cell.baseline == written.cells[i].baseline
      and cell.size == written.cells[i].size
  }
}

// Where the line goes depends only on the column and the paper, so no aside can move it.
fn Draft.place(self, margins: Margins, paper: Extent, is_left: Bool, is_low: Bool) -> Layout {
  proved require paper.holds(@paper_needed(margins)) and is_within_limit(@size, @share.largest)
  claim result.paper == paper and is_strip(result, @share, margins, is_left)
  spec top = margins.top + (paper.height - margins.top - margins.bottom - @column.height) / 2
  claim is_lowered(result.passages.first, @passages.first, top)
  claim is_lowered(result.passages.second, @passages.second, top)

  room = paper.height - margins.top - margins.bottom
  column = @column.at((paper.width - @column.width) / 2, margins.top + (room - @column.height) / 2)

  // Spare paper lifts the aside past the head of the line, or lowers it past the foot.
  aside = @aside(@passages.dedication.area.extent())
  (width, height) = (aside.extent.width, aside.extent.height)
  spare = paper.height - @paper_needed(margins).height
  inset = spare / 2 - if height == 0 { 0 } else { air_for(spare, @size) }
  out = reach(aside.extent, @size)
  beside = aside.extent.at(
    if is_left { column.x - out } else { column.right() + out - width },
    margins.top + if is_low { room - inset - height } else { inset },
  )

  dedication = within(aside.dedication, beside)
  passages = Passages {
    word: @passages.word.moved(column.x, column.y),
    first: @passages.first.moved(column.x, column.y),
    second: @passages.second.moved(column.x, column.y),
    dedication: @passages.dedication.moved(dedication.x, dedication.y),
  }

  areas = Parts {
    word: passages.word.area,
    first: passages.first.area,
    second: passages.second.area,
    dedication,
    opening: within(aside.opening, beside),
    name: within(aside.name, beside),
    studio: within(aside.studio, beside),
  }

  Layout { paper, content: column.spanning(beside), passages, areas, vacancies: [] }
}

// Each syllable fits across the paper, and would fit down it at every position.
spec fn has_room_for_lines(paper: Extent, script: Script, size: Int) -> Bool {
  positions = max(script.first.size, script.second.size)
  every syllable in script.first + script.second {
    fits_in(syllable.width, size, paper.width)
      and fits_in(positions * (syllable.rise + syllable.drop), size, paper.height)
  }
}

// The paper that both strips fit with the couplet's letters at this size, and the usual wrapping.
pub fn strip_needed(script: Script, margins: Margins, size: Length) -> Extent {
  proved require size >= script.smallest
  claim has_room_for_lines(result, script, size)

  (first, second) = write(script, size)
  (one, other) = (first.paper_needed(margins), second.paper_needed(margins))
  Extent { width: max(one.width, other.width), height: max(one.height, other.height) }
}

spec fn fits_at(paper: Extent, script: Script, margins: Margins, size: Length) -> Bool {
  size >= script.smallest
    and is_within_limit(size, script.largest)
    and strip_needed(script, margins, size) returns _
    and paper.holds(strip_needed(script, margins, size))
}

// Above this size the lines alone outgrow the paper, or a capital is taller than the strip.
fn size_ceiling(script: Script, paper: Extent) -> Length {
  claim every size in result + 1..=max(script.smallest, paper.height) {
    not has_room_for_lines(paper, script, size)
  }

  positions = max(script.first.size, script.second.size)
  var ceiling = paper.height
  for syllable in script.first + script.second {
    length = positions * (syllable.rise + syllable.drop)
    if syllable.width > 0 { ceiling = min(ceiling, paper.width * 100 / syllable.width) }
    if length > 0 { ceiling = min(ceiling, paper.height * 100 / length) }
  }

  max(ceiling, script.smallest)
}

fn write_for(script: Script, margins: Margins, paper: Extent, size: Length) -> (Draft, Draft)? {
  proved require size >= script.smallest
  claim if paper.holds(strip_needed(script, margins, size)) { result == write(script, size) }
  claim if result is some((first, second)) {
    paper.holds(first.paper_needed(margins))
      and paper.holds(second.paper_needed(margins))
      and first.share == first_strip(script)
      and second.share == second_strip(script)
      and first.size == size
      and second.size == size
      and first.column == second.column
      and first.passages.first.spells(script.first, size)
      and second.passages.second.spells(script.second, size)
      and lines.are_paired(first.passages.first, second.passages.second)
  }

  (first, second) = write(script, size)
  (try first.fitted(margins, paper), try second.fitted(margins, paper))
}

// The dedication wraps differently at each size. So a size can fit though a smaller one doesn't,
// and halving could miss it.
fn largest_size(script: Script, margins: Margins, paper: Extent) -> Length? {
  claim if result is some(size) {
    size >= script.smallest
      and is_within_limit(size, script.largest)
      and write_for(script, margins, paper, size) is not none
  }

  claim every size in script.smallest..=max(script.smallest, paper.height) {
    if fits_at(paper, script, margins, size) { (result else -1) >= size }
  }

  ceiling = size_ceiling(script, paper)
  for size in reverse script.smallest..=min(ceiling, script.largest else ceiling) {
    if write_for(script, margins, paper, size) is not none { return size }
  }

  none
}

pub data Strips { first: Layout, second: Layout }

// Hung with their tops level, the strips have each position at one baseline and one letter size.
pub spec fn are_matched(first: Layout, second: Layout) -> Bool {
  (one, other) = (first.passages.first.cells, second.passages.second.cells)
  first.paper == second.paper and every i in 0..min(one.size, other.size) {
    one[i].area.y + one[i].baseline == other[i].area.y + other[i].baseline
      and one[i].size == other[i].size
  }
}

pub spec fn are_strips_of(first: Layout, second: Layout, script: Script, margins: Margins) -> Bool {
  is_strip(first, first_strip(script), margins, not script.style.is_from_right)
    and is_strip(second, second_strip(script), margins, script.style.is_from_right)
    and are_matched(first, second)
}

// Some size that she can write fits both strips. No capital needs to be taller than the paper.
pub spec fn has_room_for_strips(paper: Extent, script: Script, margins: Margins) -> Bool {
  any size in script.smallest..=max(script.smallest, paper.height) {
    fits_at(paper, script, margins, size)
  }
}

pub fn fit_strips(script: Script, margins: Margins, paper: Extent) -> Strips? {
  claim if has_room_for_strips(paper, script, margins) { result is not none }
  claim if result is some(pair) {
    pair.first.paper == paper and are_strips_of(pair.first, pair.second, script, margins)
  }

  // The lines are as large as both strips and her limit allow.
  claim if result is some(pair) {
    every size in script.smallest..=paper.height {
      if fits_at(paper, script, margins, size) {
        every cell in pair.first.passages.first.cells + pair.second.passages.second.cells {
          cell.size >= size
        }
      }
    }
  }

  (one, other) = try write_for(script, margins, paper, try largest_size(script, margins, paper))
  is_from_right = script.style.is_from_right
  var first = one.place(margins, paper, not is_from_right, false)
  var second = other.place(margins, paper, is_from_right, true)
  first.vacancies = vacancies_in(first.passages.first, second.passages.second)
  second.vacancies = vacancies_in(second.passages.second, first.passages.first)
  Strips { first, second }
}
