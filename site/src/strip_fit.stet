// Finds the largest size at which a couplet fits a pair of strips.
//
// The steps are those of scroll_fit.stet: find a ceiling, draft each size from there down until one
// fits, and place that draft. These differences are meant:
// - The size is the couplet's, and the word has no part in it. A scroll's is its main word's.
// - A size has to fit both strips, and each rewraps its own share of the dedication.
// - The ceiling is worked out from the lines alone. A scroll's depends on how its parts are
//   arranged, so it's found by halving.
// - A line is in the middle of its strip, so that the two hang level, and spare paper only moves
//   what's beside it. A scroll is centred as a whole, and spare paper widens its gaps.
import ./geometry { Extent, Length }
import ./layout { Margins, vacancies_in }
import ./lines
import ./script { Script, is_within_limit }
import ./shares { first_strip, second_strip }
import ./strip_draft { StripDraft, draft_strips, has_room_for_lines, strip_needed }
import ./strip_place { Strips, are_strips_of, place_strip }

spec fn fits_at(paper: Extent, script: Script, margins: Margins, size: Length) -> Bool {
  size >= script.smallest
    and is_within_limit(size, script.largest)
    and strip_needed(script, margins, size) returns _
    and paper.holds(strip_needed(script, margins, size))
}

// Some size that she can write fits both strips. No capital needs to be taller than the paper.
pub spec fn has_room_for_strips(paper: Extent, script: Script, margins: Margins) -> Bool {
  any size in script.smallest..=max(script.smallest, paper.height) {
    fits_at(paper, script, margins, size)
  }
}

// Writes both strips at this size so that they fit the paper, if it can be done.
fn draft_strips_to_fit(
  script: Script,
  margins: Margins,
  paper: Extent,
  size: Length,
) -> (StripDraft, StripDraft)? {
  proved require size >= script.smallest
  claim if paper.holds(strip_needed(script, margins, size)) { result == draft_strips(script, size) }
  claim if result is some((first, second)) {
    paper.holds(first.paper_needed(margins))
      and paper.holds(second.paper_needed(margins))
      and first.share == first_strip(script)
      and second.share == second_strip(script)
      and first.size == size
      and second.size == size
      and first.column == second.column
      and first.passages.first.spells(script.first, size)
      and second.passages.second.spells(script.second, size)
      and lines.are_paired(first.passages.first, second.passages.second)
  }

  (first, second) = draft_strips(script, size)
  (try first.fitted(margins, paper), try second.fitted(margins, paper))
}

// Above this size the lines alone outgrow the paper, or a capital is taller than the strip.
fn strips_ceiling(script: Script, paper: Extent) -> Length {
  claim every size in result + 1..=max(script.smallest, paper.height) {
    not has_room_for_lines(paper, script, size)
  }

  positions = max(script.first.size, script.second.size)
  var ceiling = paper.height
  for syllable in script.first + script.second {
    length = positions * (syllable.rise + syllable.drop)
    if syllable.width > 0 { ceiling = min(ceiling, paper.width * 100 / syllable.width) }
    if length > 0 { ceiling = min(ceiling, paper.height * 100 / length) }
  }

  max(ceiling, script.smallest)
}

// The dedication wraps differently at each size. So a size can fit though a smaller one doesn't,
// and halving could miss it.
fn draft_largest_strips(
  script: Script,
  margins: Margins,
  paper: Extent,
) -> (StripDraft, StripDraft)? {
  claim if result is some((first, _)) {
    first.size >= script.smallest
      and is_within_limit(first.size, script.largest)
      and draft_strips_to_fit(script, margins, paper, first.size) == result
  }

  claim every size in script.smallest..=max(script.smallest, paper.height) {
    if fits_at(paper, script, margins, size) { (result?.0.size else -1) >= size }
  }

  ceiling = strips_ceiling(script, paper)
  for size in reverse script.smallest..=min(ceiling, script.largest else ceiling) {
    if draft_strips_to_fit(script, margins, paper, size) is some(drafts) { return drafts }
  }

  none
}

pub fn fit_strips(script: Script, margins: Margins, paper: Extent) -> Strips? {
  claim if has_room_for_strips(paper, script, margins) { result is not none }
  claim if result is some(pair) {
    pair.first.paper == paper and are_strips_of(pair.first, pair.second, script, margins)
  }

  // The lines are as large as both strips and her limit allow.
  claim if result is some(pair) {
    every size in script.smallest..=paper.height {
      if fits_at(paper, script, margins, size) {
        every cell in pair.first.passages.first.cells + pair.second.passages.second.cells {
          cell.size >= size
        }
      }
    }
  }

  (one, other) = try draft_largest_strips(script, margins, paper)
  is_from_right = script.style.is_from_right
  var first = place_strip(one, margins, paper, not is_from_right, false)
  var second = place_strip(other, margins, paper, is_from_right, true)
  first.vacancies = vacancies_in(first.passages.first, second.passages.second)
  second.vacancies = vacancies_in(second.passages.second, first.passages.first)
  Strips { first, second }
}
