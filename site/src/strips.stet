// Fits a couplet to a pair of strips, with the dedication and the seals beside its lines.
import ./arrangement { Parts, Spacing, Style, are_apart_in, arrange_signature, within }
import ./block { Block, Syllable }
import ./geometry { Area, Extent, Length, join }
import ./layout { Layout, Margins, air_for, vacancies_in }
import ./lines
import ./paragraph
import ./script { Passages, Script, Seals, dedication_measure }

// A dedication's letters are this many hundredths of the couplet's, if the brush allows.
const dedication_percent = 25

// How many of the dedication's lines go on the first strip.
fn opening_lines(script: Script) -> Int {
  if script.dedication.size > 1 { 1 } else { 0 }
}

fn strip_style(script: Script) -> Style {
  Style { couplet: :downward, dedication: :downward, is_from_right: script.style.is_from_right }
}

// Each piece has a script of its own, with just its share of the whole.
pub fn first_strip(script: Script) -> Script {
  Script {
    first: script.first,
    dedication: script.dedication[..opening_lines(script)],
    seals: Seals { opening: script.seals.opening },
    style: strip_style(script),
    smallest: script.smallest,
  }
}

pub fn second_strip(script: Script) -> Script {
  Script {
    second: script.second,
    dedication: script.dedication[opening_lines(script)..],
    seals: Seals { name: script.seals.name, studio: script.seals.studio },
    style: strip_style(script),
    smallest: script.smallest,
  }
}

pub fn headpiece(script: Script) -> Script {
  Script { word: script.word, style: Style { word: script.style.word }, smallest: script.smallest }
}

// One strip, with no paper in mind. `column` is the room for a line, and is the same on both.
data Draft { size: Length, column: Extent, passages: Passages, seals: Seals }

fn draft(share: Script, first: Block, second: Block, column: Extent, size: Length) -> Draft {
  // The dedication and its seals wrap to the length of the line that they stand beside.
  small = max(share.smallest, size * dedication_percent / 100)
  seals = share.seals.opening.height + share.seals.name.height + share.seals.studio.height
  limit = max(column.height - seals - size / 4, small * dedication_measure)
  dedication = paragraph.write(share.dedication, small, :downward, limit, share.style.is_from_right)
  passages = Passages { word: Block.empty(), first, second, dedication }
  Draft { size, column, passages, seals: share.seals }
}

fn write(script: Script, size: Length) -> (Draft, Draft) {
  (first, second) = lines.paired(script.first, script.second, size, :downward)
  column = if first.cells.is_empty() { second.area.extent() } else { first.area.extent() }
  (
    draft(first_strip(script), first, Block.empty(), column, size),
    draft(second_strip(script), Block.empty(), second, column, size),
  )
}

// What stands beside a line, from the top down.
data Aside { extent: Extent, opening: Area, dedication: Area, name: Area, studio: Area }

fn Draft.aside(self) -> Aside {
  signature = arrange_signature(@passages.sizes(@seals), :downward, Spacing { unit: @size / 2 })
  whole = join(@seals.opening, signature.extent, :downward, @size / 4)
  Aside {
    extent: whole.extent,
    opening: whole.first,
    dedication: within(signature.dedication, whole.second),
    name: within(signature.name, whole.second),
    studio: within(signature.studio, whole.second),
  }
}

// How far the aside reaches from the line's edge.
fn reach(aside: Extent, size: Length) -> Length {
  if aside.width == 0 { 0 } else { aside.width + size / 3 + 2 }
}

// A line stays in the middle of its strip, so its inner side is left as much room as its outer one.
fn Draft.paper_needed(self, margins: Margins) -> Extent {
  aside = @aside().extent
  margins.around(Extent {
    width: @column.width + 2 * reach(aside, @size),
    height: max(@column.height, aside.height),
  })
}

// Where the line goes depends only on the column and the paper, so no aside can move it.
fn Draft.place(self, margins: Margins, paper: Extent, is_left: Bool, is_low: Bool) -> Layout {
  proved require paper.holds(@paper_needed(margins))

  room = paper.height - margins.top - margins.bottom
  column = @column.at((paper.width - @column.width) / 2, margins.top + (room - @column.height) / 2)

  // Spare paper lifts the aside past the head of the line, or lowers it past the foot.
  aside = @aside()
  (width, height) = (aside.extent.width, aside.extent.height)
  spare = room - max(@column.height, height)
  inset = spare / 2 - if height == 0 { 0 } else { air_for(spare, @size) }
  out = reach(aside.extent, @size)
  beside = aside.extent.at(
    if is_left { column.x - out } else { column.right() + out - width },
    margins.top + if is_low { room - inset - height } else { inset },
  )

  dedication = within(aside.dedication, beside)
  passages = Passages {
    word: @passages.word.moved(column.x, column.y),
    first: @passages.first.moved(column.x, column.y),
    second: @passages.second.moved(column.x, column.y),
    dedication: @passages.dedication.moved(dedication.x, dedication.y),
  }

  areas = Parts {
    word: passages.word.area,
    first: passages.first.area,
    second: passages.second.area,
    dedication,
    opening: within(aside.opening, beside),
    name: within(aside.name, beside),
    studio: within(aside.studio, beside),
  }

  Layout { paper, content: column.spanning(beside), passages, areas, vacancies: [] }
}

// The paper that both strips fit when the couplet's letters are this size.
pub fn strip_needed(script: Script, margins: Margins, size: Length) -> Extent {
  (first, second) = write(script, size)
  (one, other) = (first.paper_needed(margins), second.paper_needed(margins))
  Extent { width: max(one.width, other.width), height: max(one.height, other.height) }
}

// Above this size the lines alone outgrow the paper, or a capital is taller than the strip.
fn size_ceiling(script: Script, paper: Extent) -> Length {
  positions = max(script.first.size, script.second.size)
  var ceiling = paper.height
  for syllable in script.first + script.second {
    ceiling = min(ceiling, paper.width * 100 / max(1, syllable.width))
    ceiling = min(ceiling, paper.height * 100 / max(1, positions * (syllable.rise + syllable.drop)))
  }

  max(ceiling, script.smallest)
}

// Larger letters make a longer line, beside which a dedication takes fewer columns. So a size can
// fit though a smaller one doesn't, and halving could miss it.
fn largest_size(script: Script, margins: Margins, paper: Extent) -> Length? {
  for size in reverse script.smallest..=size_ceiling(script, paper) {
    if paper.holds(strip_needed(script, margins, size)) { return size }
  }

  none
}

pub data Strips { first: Layout, second: Layout }

pub fn fit_strips(script: Script, margins: Margins, paper: Extent) -> Strips? {
  (one, other) = write(script, try largest_size(script, margins, paper))
  is_from_right = script.style.is_from_right
  var first = one.place(margins, paper, not is_from_right, false)
  var second = other.place(margins, paper, is_from_right, true)
  first.vacancies = vacancies_in(first.passages.first, second.passages.second)
  second.vacancies = vacancies_in(second.passages.second, first.passages.first)
  Strips { first, second }
}
