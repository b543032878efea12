// Suggests which of the stall's papers to write on, and picks the best fit.
import ./geometry { Extent, Length }
import ./hanging { fit_hung, is_hung_well, is_sound_scroll }
import ./layout { Layout, Margins }
import ./papers { Hanging, Paper, is_large_enough }
import ./script { Script }
import ./scroll_draft { least_paper }
import ./strip_fit { fit_strips, has_room_for_strips }
import ./strip_place { Strips, are_strips_of }

// A scroll or a headpiece takes one sheet of its paper, and strips take two.
pub type Layouts = single(Layout) | pair(Strips)

pub data Suggestion { paper: Paper, layouts: Layouts, fill: Int }

// The paper's width and height as it hangs.
pub fn Suggestion.hung(self) -> Extent {
  match @layouts {
    :single(layout) => layout.paper
    :pair(strips) => strips.first.paper
  }
}

spec fn Suggestion.keeps_to(self, largest: Length?) -> Bool {
  match @layouts {
    :single(layout) => layout.passages.keep_to(largest)
    :pair(strips) =>
      strips.first.passages.keep_to(largest) and strips.second.passages.keep_to(largest)
  }
}

pub fn Suggestion.letter_sizes(self) -> List<Int> {
  claim every largest: Length {
    if @keeps_to(largest) {
      every size in result { size <= largest }
    }
  }

  match @layouts {
    :single(layout) => layout.cells().map(cell => cell.size)
    :pair(strips) => (strips.first.cells() + strips.second.cells()).map(cell => cell.size)
  }
}

pub spec fn is_sound(
  suggestion: Suggestion,
  script: Script,
  margins: Margins,
  hanging: Hanging,
) -> Bool {
  suggestion.layouts is :single(layout)
    and is_sound_scroll(layout, suggestion.paper, script, margins, hanging)
}

pub spec fn are_hung_well(
  suggestions: [Suggestion],
  script: Script,
  margins: Margins,
  stock: [Paper],
  hanging: Hanging,
) -> Bool {
  (every found in suggestions {
    found.layouts is :single(layout) and is_hung_well(layout, found.paper, script, margins, hanging)
  })
    and every paper in stock {
      (any found in suggestions { found.paper == paper })
        or is_hung_well(none, paper, script, margins, hanging)
    }
}

fn try_paper(script: Script, margins: Margins, paper: Paper, hanging: Hanging) -> Suggestion? {
  claim if script.can_be_written()
      and is_large_enough(paper, hanging, least_paper(script, margins)) {
    result is not none
  }

  claim if not script.can_be_written() { result is none }
  claim if result is some(found) {
    found.paper == paper and is_sound(found, script, margins, hanging)
  }

  claim match result {
    some(found) =>
      found.layouts is :single(layout) and is_hung_well(layout, paper, script, margins, hanging)
    none => is_hung_well(none, paper, script, margins, hanging)
  }

  layout = try fit_hung(script, margins, paper, hanging)
  Suggestion { paper, fill: layout.fill(margins), layouts: :single(layout) }
}

pub fn suggest(
  script: Script,
  margins: Margins,
  stock: [Paper],
  hanging: Hanging,
) -> List<Suggestion> {
  // A suggested paper always holds everything, at or above her smallest brush size.
  claim every found in result {
    stock.has(found.paper) and is_sound(found, script, margins, hanging)
  }

  // No paper that's large enough for the usual wrapping is left out.
  claim every paper in stock {
    if script.can_be_written() and is_large_enough(paper, hanging, least_paper(script, margins)) {
      any found in result { found.paper == paper }
    }
  }

  claim are_hung_well(result, script, margins, stock, hanging)

  var suggestions = List<Suggestion>()
  for paper in stock {
    if try_paper(script, margins, paper, hanging) is some(found) { suggestions.push(found) }
  }

  suggestions
}

pub spec fn is_sound_pair(suggestion: Suggestion, script: Script, margins: Margins) -> Bool {
  suggestion.layouts is :pair(strips)
    and strips.first.paper == suggestion.paper.upright()
    and are_strips_of(strips.first, strips.second, script, margins)
}

fn try_strips(script: Script, margins: Margins, paper: Paper) -> Suggestion? {
  claim if has_room_for_strips(paper.upright(), script, margins) { result is not none }
  claim if result is some(found) {
    found.paper == paper and is_sound_pair(found, script, margins)
  }

  pair = try fit_strips(script, margins, paper.upright())
  fill = max(pair.first.fill(margins), pair.second.fill(margins))
  Suggestion { paper, layouts: :pair(pair), fill }
}

pub fn suggest_strips(script: Script, margins: Margins, stock: [Paper]) -> List<Suggestion> {
  claim every found in result {
    stock.has(found.paper) and is_sound_pair(found, script, margins)
  }

  claim every paper in stock {
    if has_room_for_strips(paper.upright(), script, margins) {
      any found in result { found.paper == paper }
    }
  }

  stock.filter_map(paper => try_strips(script, margins, paper))
}

// Good paper is dear, so a smaller one wins if its fill is within this many points of the best.
const fill_tolerance = 10

spec fn is_nearly_fullest(one: Suggestion, all: [Suggestion]) -> Bool {
  every other in all { other.fill - one.fill <= 10 }
}

pub spec fn is_best_fit(paper: Paper, all: [Suggestion]) -> Bool {
  (any one in all { one.paper == paper and is_nearly_fullest(one, all) }) and every other in all {
    if is_nearly_fullest(other, all) { paper.surface() <= other.paper.surface() }
  }
}

pub fn best_fit(suggestions: [Suggestion]) -> Paper? {
  claim if result is some(paper) { is_best_fit(paper, suggestions) } else { suggestions.is_empty() }

  fullest = try suggestions.map(it => it.fill).max()
  suggestions
    .filter(it => it.fill >= fullest - fill_tolerance)
    .min_by(it => it.paper.surface())?.paper
}
