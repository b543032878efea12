// Puts a scroll's draft on its paper.
import ./geometry { Extent, Length }
import ./layout { Layout, Margins, vacancies_in }
import ./script { Passages, Script }
import ./scroll_draft { plan_scroll }

// Centres what's written between the margins, if it fits.
pub fn place_scroll(
  script: Script,
  margins: Margins,
  paper: Extent,
  written: Passages,
  word_size: Length,
  air: Extent,
) -> Layout? {
  proved require written.are_ready(script) and written.keep_to(script.largest)
  claim (result is not none) == paper.holds(
    margins.around(plan_scroll(script, written.sizes(script.seals), word_size, air).extent)
  )
  claim if result is some(layout) { layout.paper == paper and layout.holds(script, margins) }
  claim if result is some(layout) { layout.aligns_couplet(script.style.couplet) }
  claim if result is some(layout) { layout.reads_in_order(script.style) }

  planned = plan_scroll(script, written.sizes(script.seals), word_size, air)
  needed = margins.around(planned.extent)
  if not paper.holds(needed) { return none }

  left = margins.sides + (paper.width - needed.width) / 2
  top = margins.top + (paper.height - needed.height) / 2
  areas = planned.areas_from(left, top)
  passages = Passages {
    word: written.word.moved(areas.word.x, areas.word.y),
    first: written.first.moved(areas.first.x, areas.first.y),
    second: written.second.moved(areas.second.x, areas.second.y),
    dedication: written.dedication.moved(areas.dedication.x, areas.dedication.y),
  }

  vacancies =
    vacancies_in(passages.first, passages.second) + vacancies_in(passages.second, passages.first)
  Layout { paper, content: planned.extent.at(left, top), passages, areas, vacancies }
}
