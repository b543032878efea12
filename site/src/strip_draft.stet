// Writes out a pair of strips at one size, and works out the paper that they need.
import ./arrangement { Parts, Spacing, are_apart_in, arrange_signature, within }
import ./block { Block, Cell, fits_in }
import ./dedication { Dedication, dedication_measure, leeway }
import ./geometry { Area, Extent, Length, join }
import ./layout { Margins }
import ./lines
import ./room { Room }
import ./script { Passages, Script, is_within_limit }
import ./shares { first_strip, second_strip }

// A dedication's letters are this many hundredths of the couplet's, if the brush allows. That's
// less than on a scroll, where the couplet is itself the small writing.
const strip_dedication_percent = 25

// One strip, with no paper in mind. `column` is the room for a line, and is the same on both.
pub type StripDraft {
  pub readonly share: Script,
  pub readonly size: Length,
  pub readonly column: Extent,
  pub readonly passages: Passages,
}
  claim @passages.follow(@share) and @passages.read_in_order(@share.style)
  claim if is_within_limit(@size, @share.largest) { @passages.keep_to(@share.largest) }
  claim @passages.word.area == Area {} and @passages.dedication.is_at_origin()
  claim is_one_line(@passages.first, @passages.second, @column)

spec fn spans(line: Block, column: Extent) -> Bool {
  column.at(0, 0).holds(line.area)
    and line.is_at_origin()
    and every cell in line.cells { cell.area.x == 0 and cell.area.width == column.width }
}

spec fn is_one_line(first: Block, second: Block, column: Extent) -> Bool {
  spans(first, column)
    and spans(second, column)
    and (first.area == Area {} or second.area == Area {})
}

// The dedication and its seals usually wrap to the length of the line that they stand beside.
fn strip_dedication(share: Script, column: Extent, size: Length) -> Dedication {
  small = max(share.smallest, size * strip_dedication_percent / 100)
  seals = share.seals.opening.height + share.seals.name.height + share.seals.studio.height
  Dedication {
    typed: share.dedication,
    size: small,
    direction: share.style.dedication,
    is_from_right: share.style.is_from_right,
    usual_limit: max(column.height - seals - size / 4, small * dedication_measure),
    leeway: leeway(small > share.smallest, size > share.smallest),
  }
}

fn draft_strip(
  take share: Script,
  first: Block,
  second: Block,
  column: Extent,
  size: Length,
) -> StripDraft {
  proved require share.word.is_empty() and is_one_line(first, second, column)
  proved require first.spells(share.first, size)
    and second.spells(share.second, size)
    and size >= share.smallest
  proved require first.reads_as_line(share.style.couplet)
    and second.reads_as_line(share.style.couplet)
  claim result.share == share and result.size == size and result.column == column
  claim result.passages.first == first and result.passages.second == second

  dedication = strip_dedication(share, column, size).write_as_usual()
  passages = Passages { word: Block.empty(), first, second, dedication }
  StripDraft { share, size, column, passages }
}

// Each syllable fits across the paper, and would fit down it at every position.
pub spec fn has_room_for_lines(paper: Extent, script: Script, size: Int) -> Bool {
  positions = max(script.first.size, script.second.size)
  every syllable in script.first + script.second {
    fits_in(syllable.width, size, paper.width)
      and fits_in(positions * (syllable.rise + syllable.drop), size, paper.height)
  }
}

proof fn column_is_long_enough(cell: Cell, positions: Int, height: Int) {
  require cell.holds_its_ink() and positions >= 0 and height >= positions * cell.area.height
  claim fits_in(positions * (cell.syllable.rise + cell.syllable.drop), cell.size, height)
}

// Both lines get letters of this size, and each dedication has its usual lines.
pub fn draft_strips(script: Script, size: Length) -> (StripDraft, StripDraft) {
  proved require size >= script.smallest
  claim has_room_for_lines(result.0.column, script, size) and result.0.column == result.1.column

  (first, second) = lines.paired(script.first, script.second, size, :downward)
  column = if first.cells.is_empty() { second.area.extent() } else { first.area.extent() }
  spec positions = max(script.first.size, script.second.size)
  prove every cell in first.cells + second.cells {
    fits_in(positions * (cell.syllable.rise + cell.syllable.drop), size, column.height)
  } by {
    column_is_long_enough(cell, positions, column.height)
  }

  (
    draft_strip(first_strip(script), first, Block.empty(), column, size),
    draft_strip(second_strip(script), Block.empty(), second, column, size),
  )
}

pub spec fn are_stacked(opening: Area, dedication: Area, name: Area, studio: Area) -> Bool {
  opening.y + opening.height <= dedication.y
    and dedication.y + dedication.height <= name.y
    and name.y + name.height <= studio.y
}

// What stands beside a line, from the top down.
pub data Aside { extent: Extent, opening: Area, dedication: Area, name: Area, studio: Area }

pub fn StripDraft.aside(self, dedication: Extent) -> Aside {
  claim result.dedication.extent() == dedication
  claim result.opening.extent() == @share.seals.opening
  claim result.name.extent() == @share.seals.name and result.studio.extent() == @share.seals.studio
  claim are_apart_in(
    [result.opening, result.dedication, result.name, result.studio],
    result.extent.at(0, 0),
  )
  claim are_stacked(result.opening, result.dedication, result.name, result.studio)

  sizes = Parts { ..@passages.sizes(@share.seals), dedication }
  signature = arrange_signature(sizes, :downward, Spacing { unit: @size / 2 })
  whole = join(@share.seals.opening, signature.extent, :downward, @size / 4)
  Aside {
    extent: whole.extent,
    opening: whole.first,
    dedication: within(signature.dedication, whole.second),
    name: within(signature.name, whole.second),
    studio: within(signature.studio, whole.second),
  }
}

// How far the aside reaches from the line's edge.
pub fn reach(aside: Extent, size: Length) -> Length {
  if aside.width == 0 { 0 } else { aside.width + size / 3 + 2 }
}

// A line stays in the middle of its strip, so its inner side is left as much room as its outer one.
fn StripDraft.paper_needed_with(self, dedication: Extent, margins: Margins) -> Extent {
  aside = @aside(dedication).extent
  margins.around(Extent {
    width: @column.width + 2 * reach(aside, @size),
    height: max(@column.height, aside.height),
  })
}

pub fn StripDraft.paper_needed(self, margins: Margins) -> Extent {
  @paper_needed_with(@passages.dedication.area.extent(), margins)
}

// The paper that both strips fit with the couplet's letters at this size, and the usual wrapping.
pub fn strip_needed(script: Script, margins: Margins, size: Length) -> Extent {
  proved require size >= script.smallest
  claim has_room_for_lines(result, script, size)

  (first, second) = draft_strips(script, size)
  (one, other) = (first.paper_needed(margins), second.paper_needed(margins))
  Extent { width: max(one.width, other.width), height: max(one.height, other.height) }
}

// What a strip's line and seals leave for its dedication.
data StripRoom { draft: read StripDraft, margins: Margins, paper: Extent }

StripRoom is Room {
  fn paper(self) -> Extent { @paper }
  fn needed(self, dedication: Extent) -> Extent { @draft.paper_needed_with(dedication, @margins) }
}

// Rewraps the dedication if that's what it takes to fit the paper.
pub fn StripDraft.fitted(take self, margins: Margins, paper: Extent) -> StripDraft? {
  claim if paper.holds(@paper_needed(margins)) { result == self }
  claim if result is some(found) {
    paper.holds(found.paper_needed(margins))
      and found.share == @share
      and found.size == @size
      and found.column == @column
      and found.passages.first == @passages.first
      and found.passages.second == @passages.second
  }

  if paper.holds(@paper_needed(margins)) { return self }
  room = StripRoom { draft: self, margins, paper }
  dedication = try strip_dedication(@share, @column, @size).rewrap(room)
  StripDraft { ..self, passages: Passages { ..@passages, dedication } }
}
