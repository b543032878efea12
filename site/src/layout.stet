// Fits a script to a paper, as large as her margins and her brushes allow.
import ./arrangement { Parts, Plan, Spacing, Style, are_apart_in, are_level, arrange, listed }
import ./block { Block, Cell }
import ./geometry { Area, Direction, Extent, Length }
import ./script { Passages, Script, is_within_limit }

pub type Margin = Int where 0 <= it <= 500, "Use a margin from 0 to 500 mm."

pub data Margins { top: Margin = 50, bottom: Margin = 40, sides: Margin = 30 }

// The smallest paper that leaves these margins around `content`.
pub fn Margins.around(self, content: Extent) -> Extent {
  Extent { width: content.width + 2 * @sides, height: content.height + @top + @bottom }
}

// Everything is measured from the paper's top left corner. `content` surrounds all the parts.
pub data Layout {
  paper: Extent,
  content: Area,
  passages: Passages,
  areas: Parts<Area>,
  vacancies: List<Area>,
}

pub fn Layout.cells(self) -> List<Cell> {
  @passages.word.cells + @passages.first.cells + @passages.second.cells + @passages.dedication.cells
}

// The positions that `line` leaves empty, if it's the shorter line of a couplet.
pub fn vacancies_in(line: Block, other: Block) -> List<Area> {
  if line.cells.is_empty() or line.cells.size >= other.cells.size { return [] }
  (right, down) = (line.area.x - other.area.x, line.area.y - other.area.y)
  other.cells[line.cells.size..].map(cell => Area {
    ..cell.area,
    x: cell.area.x + right,
    y: cell.area.y + down,
  })
}

pub spec fn keeps_margins(area: Area, paper: Extent, margins: Margins) -> Bool {
  area.x >= margins.sides
    and area.x + area.width <= paper.width - margins.sides
    and area.y >= margins.top
    and area.y + area.height <= paper.height - margins.bottom
}

// Every syllable is there at a size that she can write, and each seal has a space of its true size.
// All of them are inside the margins, and none is on top of another.
pub spec fn Layout.holds(self, script: Script, margins: Margins) -> Bool {
  @passages.follow(script)
    and @passages.keep_to(script.largest)
    and @passages.word.area == @areas.word
    and @passages.first.area == @areas.first
    and @passages.second.area == @areas.second
    and @passages.dedication.area == @areas.dedication
    and @areas.opening.extent() == script.seals.opening
    and @areas.name.extent() == script.seals.name
    and @areas.studio.extent() == script.seals.studio
    and are_apart_in(listed(@areas), @content)
    and keeps_margins(@content, @paper, margins)
}

pub spec fn Layout.aligns_couplet(self, direction: Direction) -> Bool {
  (first, second) = (@passages.first.cells, @passages.second.cells)
  every i in 0..min(first.size, second.size) {
    are_level(first[i].area, second[i].area, direction)
      and first[i].baseline == second[i].baseline
      and first[i].size == second[i].size
  }
}

// Each passage reads the way that she asked, and a couplet's first line comes before its second.
pub spec fn Layout.reads_in_order(self, style: Style) -> Bool {
  @passages.read_in_order(style) and every one in @passages.first.cells {
    every other in @passages.second.cells {
      one.area.is_a_line_before(other.area, style.couplet, style.is_from_right)
    }
  }
}

fn plan(script: Script, passages: Passages, word_size: Length, air: Extent) -> Plan {
  arrange(passages.sizes(script.seals), script.style, Spacing {
    unit: script.verse_size(word_size),
    air,
  })
}

fn paper_needed(script: Script, margins: Margins, word_size: Length, air: Extent) -> Extent {
  proved require word_size >= script.smallest

  margins.around(plan(script, script.write(word_size), word_size, air).extent)
}

// The paper that the script needs when it's written with her smallest brush.
pub fn least_paper(script: Script, margins: Margins) -> Extent {
  paper_needed(script, margins, script.least_word_size(), Extent {})
}

// Centres the script between the margins, if it fits at this size.
fn place(
  script: Script,
  margins: Margins,
  paper: Extent,
  word_size: Length,
  air: Extent,
) -> Layout? {
  proved require word_size >= script.smallest and script.allows(word_size)
  claim (result is not none) == paper.holds(paper_needed(script, margins, word_size, air))
  claim if result is some(layout) { layout.paper == paper and layout.holds(script, margins) }
  claim if result is some(layout) { layout.aligns_couplet(script.style.couplet) }
  claim if result is some(layout) { layout.reads_in_order(script.style) }

  written = script.write(word_size)
  planned = plan(script, written, word_size, air)
  needed = margins.around(planned.extent)
  if not paper.holds(needed) { return none }

  left = margins.sides + (paper.width - needed.width) / 2
  top = margins.top + (paper.height - needed.height) / 2
  areas = planned.areas_from(left, top)
  passages = Passages {
    word: written.word.moved(areas.word.x, areas.word.y),
    first: written.first.moved(areas.first.x, areas.first.y),
    second: written.second.moved(areas.second.x, areas.second.y),
    dedication: written.dedication.moved(areas.dedication.x, areas.dedication.y),
  }

  vacancies =
    vacancies_in(passages.first, passages.second) + vacancies_in(passages.second, passages.first)
  Layout { paper, content: planned.extent.at(left, top), passages, areas, vacancies }
}

// Halves its way to a size that fits where one millimetre more doesn't.
fn largest_word_size(script: Script, margins: Margins, paper: Extent) -> Length {
  claim result >= script.least_word_size()
  claim if paper.holds(least_paper(script, margins)) {
    paper.holds(paper_needed(script, margins, result, Extent {}))
  }

  var fitting = script.least_word_size()
  var too_large = max(paper.width, paper.height) * script.style.emphasis * 2
  while too_large - fitting > 1 {
    size = (fitting + too_large) / 2
    if paper.holds(paper_needed(script, margins, size, Extent {})) {
      fitting = size
    } else {
      too_large = size
    }
  }

  fitting
}

// Brings a size that fits down to her limit. Beside smaller letters a dedication can wrap into more
// lines, so the limit itself may not fit, and then this is the next size down that does.
fn brought_down(script: Script, margins: Margins, paper: Extent, grown: Length) -> Length {
  proved require script.can_be_written()
  proved require least_paper(script, margins) returns _
    and paper.holds(least_paper(script, margins))
  proved require grown >= script.least_word_size()
    and paper.holds(paper_needed(script, margins, grown, Extent {}))
  claim script.smallest <= result <= grown and script.allows(result)
  claim paper.holds(paper_needed(script, margins, result, Extent {}))

  // It comes down no further than it has to.
  claim if script.allows(grown) { result == grown }
  claim every size in result + 1..=grown {
    not (script.allows(size) and paper.holds(paper_needed(script, margins, size, Extent {})))
  }

  limit = script.word_size_limit() else return grown
  least = script.least_word_size()
  for size in reverse least + 1..=min(grown, limit) {
    if paper.holds(paper_needed(script, margins, size, Extent {})) { return size }
  }

  least
}

// One side of the paper usually has room left over. Some of it goes into the gaps, but never so
// much that the parts stop belonging together.
pub fn air_for(spare: Int, unit: Length) -> Length { min(max(spare, 0) / 4, unit * 3 / 2) }

pub fn fit(script: Script, margins: Margins, paper: Extent) -> Layout? {
  claim (result is not none)
    == (script.can_be_written() and paper.holds(least_paper(script, margins)))
  claim if result is some(layout) { layout.paper == paper and layout.holds(script, margins) }
  claim if result is some(layout) { layout.aligns_couplet(script.style.couplet) }
  claim if result is some(layout) { layout.reads_in_order(script.style) }

  if not script.can_be_written() or not paper.holds(least_paper(script, margins)) { return none }
  size = brought_down(script, margins, paper, largest_word_size(script, margins, paper))
  needed = paper_needed(script, margins, size, Extent {})
  air = Extent {
    width: air_for(paper.width - needed.width, script.verse_size(size)),
    height: air_for(paper.height - needed.height, script.verse_size(size)),
  }

  proof arrangement.air_adds_little(
    script.write(size).sizes(script.seals),
    script.style,
    script.verse_size(size),
    air,
  )
  place(script, margins, paper, size, air)
}

// What would spoil a sheet of good paper never happens to any one syllable.
pub proof fn no_syllable_is_spoiled(layout: Layout, script: Script, margins: Margins) {
  require layout.holds(script, margins)

  // None is missing from the list that's drawn, or is there twice.
  claim layout.cells().map(cell => cell.syllable)
    == script.word + script.first + script.second + script.dedication.flat_map(it => it)

  // None is written over another.
  claim every later, cell in layout.cells() {
    every earlier in 0..later { layout.cells()[earlier].area.is_clear_of(cell.area) }
  }

  // None is too small or too large to write, or runs into a margin or a seal.
  claim every cell in layout.cells() {
    cell.size >= script.smallest
      and is_within_limit(cell.size, script.largest)
      and cell.holds_its_ink()
      and keeps_margins(cell.area, layout.paper, margins)
      and cell.area.is_clear_of(layout.areas.opening)
      and cell.area.is_clear_of(layout.areas.name)
      and cell.area.is_clear_of(layout.areas.studio)
  }
}
