// Fits a script to a paper, as large as her margins and her brushes allow.
import ./arrangement { Parts, Plan, Spacing, Style, are_apart_in, are_level, arrange, listed }
import ./block { Block, Cell }
import ./geometry { Area, Direction, Extent, Length }
import ./script { Passages, Script, is_within_limit }

pub type Margin = Int where 0 <= it <= 500, "Use a margin from 0 to 500 mm."

pub data Margins { top: Margin = 50, bottom: Margin = 40, sides: Margin = 30 }

// The smallest paper that leaves these margins around `content`.
pub fn Margins.around(self, content: Extent) -> Extent {
  Extent { width: content.width + 2 * @sides, height: content.height + @top + @bottom }
}

// Everything is measured from the paper's top left corner. `content` surrounds all the parts.
pub data Layout {
  paper: Extent,
  content: Area,
  passages: Passages,
  areas: Parts<Area>,
  vacancies: List<Area>,
}

pub fn Layout.cells(self) -> List<Cell> {
  @passages.word.cells + @passages.first.cells + @passages.second.cells + @passages.dedication.cells
}

// The positions that `line` leaves empty, if it's the shorter line of a couplet.
pub fn vacancies_in(line: Block, other: Block) -> List<Area> {
  if line.cells.is_empty() or line.cells.size >= other.cells.size { return [] }
  (right, down) = (line.area.x - other.area.x, line.area.y - other.area.y)
  other.cells[line.cells.size..].map(cell => Area {
    ..cell.area,
    x: cell.area.x + right,
    y: cell.area.y + down,
  })
}

pub spec fn keeps_margins(area: Area, paper: Extent, margins: Margins) -> Bool {
  area.x >= margins.sides
    and area.x + area.width <= paper.width - margins.sides
    and area.y >= margins.top
    and area.y + area.height <= paper.height - margins.bottom
}

// Every syllable is there at a size that she can write, and each seal has a space of its true size.
// All of them are inside the margins, and none is on top of another.
pub spec fn Layout.holds(self, script: Script, margins: Margins) -> Bool {
  @passages.follow(script)
    and @passages.keep_to(script.largest)
    and @passages.word.area == @areas.word
    and @passages.first.area == @areas.first
    and @passages.second.area == @areas.second
    and @passages.dedication.area == @areas.dedication
    and @areas.opening.extent() == script.seals.opening
    and @areas.name.extent() == script.seals.name
    and @areas.studio.extent() == script.seals.studio
    and are_apart_in(listed(@areas), @content)
    and keeps_margins(@content, @paper, margins)
}

pub spec fn Layout.aligns_couplet(self, direction: Direction) -> Bool {
  (first, second) = (@passages.first.cells, @passages.second.cells)
  every i in 0..min(first.size, second.size) {
    are_level(first[i].area, second[i].area, direction)
      and first[i].baseline == second[i].baseline
      and first[i].size == second[i].size
  }
}

// Each passage reads the way that she asked, and a couplet's first line comes before its second.
pub spec fn Layout.reads_in_order(self, style: Style) -> Bool {
  @passages.read_in_order(style) and every one in @passages.first.cells {
    every other in @passages.second.cells {
      one.area.is_a_line_before(other.area, style.couplet, style.is_from_right)
    }
  }
}

fn plan(script: Script, sizes: Parts<Extent>, word_size: Length, air: Extent) -> Plan {
  arrange(sizes, script.style, Spacing { unit: script.verse_size(word_size), air })
}

fn paper_needed(
  script: Script,
  margins: Margins,
  sizes: Parts<Extent>,
  word_size: Length,
) -> Extent {
  margins.around(plan(script, sizes, word_size, Extent {}).extent)
}

// The paper that the script needs with her smallest brush, and the dedication's usual lines.
pub fn least_paper(script: Script, margins: Margins) -> Extent {
  size = script.least_word_size()
  paper_needed(script, margins, script.write(size).sizes(script.seals), size)
}

// Centres what's written between the margins, if it fits.
fn place(
  script: Script,
  margins: Margins,
  paper: Extent,
  written: Passages,
  word_size: Length,
  air: Extent,
) -> Layout? {
  proved require written.are_ready(script) and written.keep_to(script.largest)
  claim (result is not none)
    == paper.holds(margins.around(plan(script, written.sizes(script.seals), word_size, air).extent))
  claim if result is some(layout) { layout.paper == paper and layout.holds(script, margins) }
  claim if result is some(layout) { layout.aligns_couplet(script.style.couplet) }
  claim if result is some(layout) { layout.reads_in_order(script.style) }

  planned = plan(script, written.sizes(script.seals), word_size, air)
  needed = margins.around(planned.extent)
  if not paper.holds(needed) { return none }

  left = margins.sides + (paper.width - needed.width) / 2
  top = margins.top + (paper.height - needed.height) / 2
  areas = planned.areas_from(left, top)
  passages = Passages {
    word: written.word.moved(areas.word.x, areas.word.y),
    first: written.first.moved(areas.first.x, areas.first.y),
    second: written.second.moved(areas.second.x, areas.second.y),
    dedication: written.dedication.moved(areas.dedication.x, areas.dedication.y),
  }

  vacancies =
    vacancies_in(passages.first, passages.second) + vacancies_in(passages.second, passages.first)
  Layout { paper, content: planned.extent.at(left, top), passages, areas, vacancies }
}

// Writes the script at this size so that it fits the paper, if it can be done.
fn write_for(script: Script, margins: Margins, paper: Extent, size: Length) -> Passages? {
  proved require size >= script.smallest and script.allows(size)
  claim if result is some(written) {
    written.are_ready(script)
      and written.keep_to(script.largest)
      and paper.holds(paper_needed(script, margins, written.sizes(script.seals), size))
  }

  // If the usual lines fit, they're kept.
  claim if paper.holds(
    paper_needed(script, margins, script.write(size).sizes(script.seals), size)
  ) {
    result == script.write(size)
  }

  usual = script.write(size)
  sizes = usual.sizes(script.seals)
  if paper.holds(paper_needed(script, margins, sizes, size)) { return usual }
  body = Passages { ..usual, dedication: Block.empty() }
  dedication = try script.dedication_beside(body, size)
    .rewrap(paper, dedication => paper_needed(script, margins, Parts { ..sizes, dedication }, size))

  Passages { ..body, dedication }
}

// No size over this fits, however the dedication's lines are broken. With that freedom, larger
// letters never need less paper, so it can be found by halving.
fn size_ceiling(script: Script, margins: Margins, paper: Extent) -> Length {
  proved require script.can_be_written()
  claim result >= script.least_word_size() and script.allows(result)

  least = script.least_word_size()
  vast = max(paper.width, paper.height) * script.style.emphasis * 2
  most = max(least, min(vast, script.word_size_limit() else vast))
  least + (most - least).partition_point(step => {
    size = least + step + 1
    body = script.write_body(size)
    sizes = body.sizes(script.seals)
    script.dedication_beside(body, size).might_fit(
      paper,
      dedication => paper_needed(script, margins, Parts { ..sizes, dedication }, size),
    )
  })
}

// The dedication wraps differently at each size, so one can fit though a smaller one doesn't.
fn write_largest(script: Script, margins: Margins, paper: Extent) -> (Length, Passages)? {
  proved require script.can_be_written()
  claim if paper.holds(least_paper(script, margins)) { result is not none }
  claim if result is some((size, written)) {
    size >= script.smallest
      and script.allows(size)
      and write_for(script, margins, paper, size) == written
  }

  claim every size in script.least_word_size()..=size_ceiling(script, margins, paper) {
    if script.is_new_size(size) and write_for(script, margins, paper, size) is not none {
      (result?.0 else -1) >= size
    }
  }

  for size in reverse script.least_word_size()..=size_ceiling(script, margins, paper) {
    if not script.is_new_size(size) { continue }
    if write_for(script, margins, paper, size) is some(written) { return (size, written) }
  }

  none
}

// One side of the paper usually has room left over. Some of it goes into the gaps, but never so
// much that the parts stop belonging together.
pub fn air_for(spare: Int, unit: Length) -> Length { min(max(spare, 0) / 4, unit * 3 / 2) }

pub fn fit(script: Script, margins: Margins, paper: Extent) -> Layout? {
  claim if script.can_be_written() and paper.holds(least_paper(script, margins)) {
    result is not none
  }

  claim if not script.can_be_written() { result is none }
  claim if result is some(layout) { layout.paper == paper and layout.holds(script, margins) }
  claim if result is some(layout) { layout.aligns_couplet(script.style.couplet) }
  claim if result is some(layout) { layout.reads_in_order(script.style) }

  if not script.can_be_written() { return none }
  (size, written) = try write_largest(script, margins, paper)
  needed = paper_needed(script, margins, written.sizes(script.seals), size)
  air = Extent {
    width: air_for(paper.width - needed.width, script.verse_size(size)),
    height: air_for(paper.height - needed.height, script.verse_size(size)),
  }

  proof arrangement.air_adds_little(
    written.sizes(script.seals),
    script.style,
    script.verse_size(size),
    air,
  )
  place(script, margins, paper, written, size, air)
}

// What would spoil a sheet of good paper never happens to any one syllable.
pub proof fn no_syllable_is_spoiled(layout: Layout, script: Script, margins: Margins) {
  require layout.holds(script, margins)

  // None is missing from the list that's drawn, or is there twice.
  claim layout.cells().map(cell => cell.syllable)
    == script.word + script.first + script.second + script.dedication.flat_map(it => it)

  // None is written over another.
  claim every later, cell in layout.cells() {
    every earlier in 0..later { layout.cells()[earlier].area.is_clear_of(cell.area) }
  }

  // None is too small or too large to write, or runs into a margin or a seal.
  claim every cell in layout.cells() {
    cell.size >= script.smallest
      and is_within_limit(cell.size, script.largest)
      and cell.holds_its_ink()
      and keeps_margins(cell.area, layout.paper, margins)
      and cell.area.is_clear_of(layout.areas.opening)
      and cell.area.is_clear_of(layout.areas.name)
      and cell.area.is_clear_of(layout.areas.studio)
  }
}
