// Suggests which of the stall's papers to write on.
import ./geometry { Extent }
import ./layout { Layout, Margins }
import ./script { Script }
import ./scroll_draft { least_paper }
import ./scroll_fit { fit_scroll }
import ./strip_fit { fit_strips, has_room_for_strips }
import ./strip_place { are_strips_of }

pub type Side = Int where 50 <= it <= 3000

// A size of paper, which can be turned either way.
pub data Paper { short: Side, long: Side } where short <= long

pub fn Paper.new(one: Side, other: Side) -> Paper {
  Paper { short: min(one, other), long: max(one, other) }
}

pub fn Paper.upright(self) -> Extent { Extent { width: @short, height: @long } }
pub fn Paper.sideways(self) -> Extent { Extent { width: @long, height: @short } }
pub fn Paper.surface(self) -> Int { @short * @long }

// The smallest paper in whole centimetres that holds `least`, unless that's too long to handle.
pub fn Paper.cut_for(least: Extent) -> Paper? {
  claim if result is some(paper) { is_large_enough(paper, :either, least) }
  claim (result is none) == (max(least.width, least.height) > 3000)

  width = try Side.of(max(least.width, 50).ceil_div(10) * 10)
  height = try Side.of(max(least.height, 50).ceil_div(10) * 10)
  Paper(width, height)
}

// A strip can't be turned, so one that has to be wide is cut at least as long.
pub fn Paper.cut_upright_for(least: Extent) -> Paper? {
  claim if result is some(paper) { paper.upright().holds(least) }
  claim (result is none) == (max(least.width, least.height) > 3000)

  Paper.cut_for(Extent { ..least, height: max(least.width, least.height) })
}

pub const usual_stock: List<Paper> = [
  Paper(200, 300), Paper(300, 400), Paper(400, 400), Paper(250, 700), Paper(300, 600),
  Paper(400, 600), Paper(350, 1000), Paper(500, 700), Paper(450, 1200), Paper(690, 1380),
]

pub table Hanging | label: Str {
  either          | "Either way"
  upright         | "Upright"
  sideways        | "Sideways"
}

// `fill` is the percentage of the space between the margins that the composition spans. For a
// pair of strips, `layout` is the first and `mate` is the second.
pub data Suggestion { paper: Paper, layout: Layout, mate: Layout? = none, fill: Int }

pub fn Suggestion.letter_sizes(self) -> List<Int> {
  (@layout.cells() + (@mate?.cells() else [])).map(cell => cell.size)
}

fn fill_of(layout: Layout, margins: Margins) -> Int {
  border = margins.around(Extent {})
  room = (layout.paper.width - border.width) * (layout.paper.height - border.height)
  if room == 0 { 0 } else { layout.content.width * layout.content.height * 100 / room }
}

spec fn hangs_as_asked(paper: Paper, hung: Extent, hanging: Hanging) -> Bool {
  (hanging != :sideways and hung == paper.upright())
    or (hanging != :upright and hung == paper.sideways())
}

pub spec fn is_sound(
  suggestion: Suggestion,
  script: Script,
  margins: Margins,
  hanging: Hanging,
) -> Bool {
  (paper, layout) = (suggestion.paper, suggestion.layout)
  suggestion.mate is none
    and hangs_as_asked(paper, layout.paper, hanging)
    and layout.holds(script, margins)
    and layout.aligns_couplet(script.style.couplet)
    and layout.reads_in_order(script.style)
}

pub spec fn is_large_enough(paper: Paper, hanging: Hanging, least: Extent) -> Bool {
  (hanging != :sideways and paper.upright().holds(least))
    or (hanging != :upright and paper.sideways().holds(least))
}

// Visitors choose by the tallest letters, so fill only settles a tie.
fn merit(layout: Layout, margins: Margins) -> (Int, Int) {
  (layout.cells().map(cell => cell.size).max() else 0, fill_of(layout, margins))
}

// Hangs the paper whichever allowed way has more merit, and upright if neither has.
fn fit_better_way(script: Script, margins: Margins, paper: Paper, hanging: Hanging) -> Layout? {
  var best = if hanging == :sideways { none } else { fit_scroll(script, margins, paper.upright()) }
  if hanging != :upright and fit_scroll(script, margins, paper.sideways()) is some(turned) {
    if best is not some(upright) or merit(turned, margins) > merit(upright, margins) {
      best = turned
    }
  }

  best
}

spec fn has_letters_as_tall(one: Layout, other: Layout) -> Bool {
  every cell in other.cells() {
    any rival in one.cells() { rival.size >= cell.size }
  }
}

// Hanging the paper like this wouldn't have saved it or, with no limit, given it taller letters.
spec fn does_as_well(found: Layout?, hung: Extent, script: Script, margins: Margins) -> Bool {
  if fit_scroll(script, margins, hung) returns some(other) {
    found is some(layout) and if script.largest is none { has_letters_as_tall(layout, other) }
  }
}

// The paper is laid out just as if she had asked for the way that it hangs, and no way that she
// allows does better. So Either way loses nothing to Upright or Sideways.
spec fn is_hung_well(
  found: Layout?,
  paper: Paper,
  script: Script,
  margins: Margins,
  hanging: Hanging,
) -> Bool {
  (if found is some(layout) {
    fit_scroll(script, margins, layout.paper) returns _
      and fit_scroll(script, margins, layout.paper) == layout
  })
    and (hanging == :sideways or does_as_well(found, paper.upright(), script, margins))
    and (hanging == :upright or does_as_well(found, paper.sideways(), script, margins))
}

pub spec fn are_hung_well(
  suggestions: [Suggestion],
  script: Script,
  margins: Margins,
  stock: [Paper],
  hanging: Hanging,
) -> Bool {
  (every found in suggestions {
    is_hung_well(found.layout, found.paper, script, margins, hanging)
  })
    and every paper in stock {
      (any found in suggestions { found.paper == paper })
        or is_hung_well(none, paper, script, margins, hanging)
    }
}

fn try_paper(script: Script, margins: Margins, paper: Paper, hanging: Hanging) -> Suggestion? {
  claim if script.can_be_written()
      and is_large_enough(paper, hanging, least_paper(script, margins)) {
    result is not none
  }

  claim if not script.can_be_written() { result is none }
  claim if result is some(found) {
    found.paper == paper and is_sound(found, script, margins, hanging)
  }

  claim is_hung_well(result?.layout, paper, script, margins, hanging)

  // Her limit doesn't turn a paper, so long as the writing fits the way that it would have hung.
  var unturned: Layout? = none
  if script.largest is not none
      and fit_better_way(script.without_limit(), margins, paper, hanging) is some(unlimited) {
    unturned = fit_scroll(script, margins, unlimited.paper)
  }

  layout = unturned else try fit_better_way(script, margins, paper, hanging)
  Suggestion { paper, fill: fill_of(layout, margins), layout }
}

pub fn suggest(
  script: Script,
  margins: Margins,
  stock: [Paper],
  hanging: Hanging,
) -> List<Suggestion> {
  // A suggested paper always holds everything, at or above her smallest brush size.
  claim every found in result {
    stock.has(found.paper) and is_sound(found, script, margins, hanging)
  }

  // No paper that's large enough for the usual wrapping is left out.
  claim every paper in stock {
    if script.can_be_written() and is_large_enough(paper, hanging, least_paper(script, margins)) {
      any found in result { found.paper == paper }
    }
  }

  claim are_hung_well(result, script, margins, stock, hanging)

  var suggestions = List<Suggestion>()
  for paper in stock {
    if try_paper(script, margins, paper, hanging) is some(found) { suggestions.push(found) }
  }

  suggestions
}

pub spec fn is_sound_pair(suggestion: Suggestion, script: Script, margins: Margins) -> Bool {
  mate = suggestion.mate else return false
  suggestion.layout.paper == suggestion.paper.upright()
    and are_strips_of(suggestion.layout, mate, script, margins)
}

fn try_strips(script: Script, margins: Margins, paper: Paper) -> Suggestion? {
  claim if has_room_for_strips(paper.upright(), script, margins) { result is not none }
  claim if result is some(found) {
    found.paper == paper and is_sound_pair(found, script, margins)
  }

  pair = try fit_strips(script, margins, paper.upright())
  fill = max(fill_of(pair.first, margins), fill_of(pair.second, margins))
  Suggestion { paper, layout: pair.first, mate: pair.second, fill }
}

pub fn suggest_strips(script: Script, margins: Margins, stock: [Paper]) -> List<Suggestion> {
  claim every found in result {
    stock.has(found.paper) and is_sound_pair(found, script, margins)
  }

  claim every paper in stock {
    if has_room_for_strips(paper.upright(), script, margins) {
      any found in result { found.paper == paper }
    }
  }

  stock.filter_map(paper => try_strips(script, margins, paper))
}

// Good paper is dear, so a smaller one wins if its fill is within this many points of the best.
const fill_tolerance = 10

spec fn is_nearly_fullest(one: Suggestion, all: [Suggestion]) -> Bool {
  every other in all { other.fill - one.fill <= 10 }
}

pub spec fn is_best_fit(paper: Paper, all: [Suggestion]) -> Bool {
  (any one in all { one.paper == paper and is_nearly_fullest(one, all) }) and every other in all {
    if is_nearly_fullest(other, all) { paper.surface() <= other.paper.surface() }
  }
}

pub fn best_fit(suggestions: [Suggestion]) -> Paper? {
  claim if result is some(paper) { is_best_fit(paper, suggestions) } else { suggestions.is_empty() }

  fullest = try suggestions.map(it => it.fill).max()
  suggestions
    .filter(it => it.fill >= fullest - fill_tolerance)
    .min_by(it => it.paper.surface())?.paper
}
