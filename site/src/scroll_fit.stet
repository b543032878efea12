// Finds the largest size at which a scroll fits a paper. strip_fit.stet does the same for strips,
// and says how the two differ.
import ./arrangement
import ./geometry { Extent, Length }
import ./layout { Layout, Margins, air_for }
import ./room { Room }
import ./script { Passages, Script }
import ./scroll_draft {
  ScrollRoom, draft_scroll, is_allowed, is_new_size, least_paper, least_word_size,
  scroll_dedication, scroll_needed, verse_size, word_size_limit, write_body,
}
import ./scroll_place { place_scroll }

// Writes the script at this size so that it fits the paper, if it can be done.
fn draft_scroll_to_fit(script: Script, margins: Margins, paper: Extent, size: Length) -> Passages? {
  proved require size >= script.smallest and is_allowed(script, size)
  claim if result is some(written) {
    written.are_ready(script)
      and written.keep_to(script.largest)
      and paper.holds(scroll_needed(script, margins, written.sizes(script.seals), size))
  }

  // If the usual lines fit, they're kept.
  claim if paper.holds(
    scroll_needed(script, margins, draft_scroll(script, size).sizes(script.seals), size)
  ) {
    result == draft_scroll(script, size)
  }

  body = write_body(script, size)
  dedication = scroll_dedication(script, body, size)
  room = ScrollRoom(script, margins, paper, body, size)
  usual = dedication.write_as_usual()
  written = if room.holds(usual.area.extent()) { usual } else { try dedication.rewrap(room) }
  Passages { ..body, dedication: written }
}

// No size over this fits, however the dedication's lines are broken. With that freedom, larger
// letters never need less paper, so it can be found by halving.
fn scroll_ceiling(script: Script, margins: Margins, paper: Extent) -> Length {
  proved require script.can_be_written()
  claim result >= least_word_size(script) and is_allowed(script, result)

  // The halving needs a top. The smallest letters are a dedication's, at just over half the
  // couplet's, so at this size even their capitals are as tall as the paper is long.
  outsize = max(paper.width, paper.height) * script.style.emphasis * 2
  least = least_word_size(script)
  most = max(least, min(outsize, word_size_limit(script) else outsize))
  least + (most - least).partition_point(step => {
    size = least + step + 1
    body = write_body(script, size)
    room = ScrollRoom(script, margins, paper, body, size)
    scroll_dedication(script, body, size).might_fit(room)
  })
}

// The dedication wraps differently at each size, so one can fit though a smaller one doesn't.
fn draft_largest_scroll(script: Script, margins: Margins, paper: Extent) -> (Length, Passages)? {
  proved require script.can_be_written()
  claim if paper.holds(least_paper(script, margins)) { result is not none }
  claim if result is some((size, written)) {
    size >= script.smallest
      and is_allowed(script, size)
      and draft_scroll_to_fit(script, margins, paper, size) == written
  }

  claim every size in least_word_size(script)..=scroll_ceiling(script, margins, paper) {
    if is_new_size(script, size) and draft_scroll_to_fit(script, margins, paper, size) is not none {
      (result?.0 else -1) >= size
    }
  }

  for size in reverse least_word_size(script)..=scroll_ceiling(script, margins, paper) {
    if not is_new_size(script, size) { continue }
    if draft_scroll_to_fit(script, margins, paper, size) is some(written) { return (size, written) }
  }

  none
}

pub fn fit_scroll(script: Script, margins: Margins, paper: Extent) -> Layout? {
  claim if script.can_be_written() and paper.holds(least_paper(script, margins)) {
    result is not none
  }

  claim if not script.can_be_written() { result is none }
  claim if result is some(layout) { layout.paper == paper and layout.holds(script, margins) }
  claim if result is some(layout) { layout.aligns_couplet(script.style.couplet) }
  claim if result is some(layout) { layout.reads_in_order(script.style) }

  if not script.can_be_written() { return none }
  (size, written) = try draft_largest_scroll(script, margins, paper)
  needed = scroll_needed(script, margins, written.sizes(script.seals), size)
  air = Extent {
    width: air_for(paper.width - needed.width, verse_size(script, size)),
    height: air_for(paper.height - needed.height, verse_size(script, size)),
  }

  proof arrangement.air_adds_little(
    written.sizes(script.seals),
    script.style,
    verse_size(script, size),
    air,
  )
  place_scroll(script, margins, paper, written, size, air)
}
