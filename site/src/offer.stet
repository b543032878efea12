// The papers that hold a scroll, a pair of strips or a headpiece, and the one to show and print.
import ./design { Design, Purpose }
import ./geometry { Extent }
import ./papers { Paper, is_large_enough }
import ./script { Script }
import ./scroll_draft { least_paper }
import ./shares { headpiece }
import ./strip_draft { strip_needed }
import ./strip_fit { has_room_for_strips }
import ./suggestion {
  Suggestion, are_hung_well, best_fit, is_best_fit, is_sound, is_sound_pair, suggest,
  suggest_strips,
}

pub data Offer { key purpose: Purpose, suggestions: List<Suggestion>, shown: Suggestion? }

// Each suggestion is a paper of hers that holds all that goes on it, inside her margins.
pub spec fn Offer.suits(self, design: Design, script: Script) -> Bool {
  every found in @suggestions {
    design.stock.has(found.paper) and match @purpose {
      :scroll => is_sound(found, script, design.margins, design.hanging)
      :strips => is_sound_pair(found, script, design.margins)
      :headpiece => is_sound(found, headpiece(script), design.margins, design.hanging)
    }
  }
}

spec fn has_room_for(script: Script, paper: Paper, design: Design) -> Bool {
  least_paper(script, design.margins) returns _
    and is_large_enough(paper, design.hanging, least_paper(script, design.margins))
}

// No paper that's large enough for the usual wrapping is left out.
pub spec fn Offer.is_complete(self, design: Design, script: Script) -> Bool {
  every paper in design.stock {
    has_room = match @purpose {
      :scroll => has_room_for(script, paper, design)
      :strips => has_room_for_strips(paper.upright(), script, design.margins)
      :headpiece => has_room_for(headpiece(script), paper, design)
    }

    if script.can_be_written() and has_room {
      any found in @suggestions { found.paper == paper }
    }
  }
}

// The way that a paper hangs never costs her that paper or, with no limit, taller letters.
pub spec fn Offer.is_hung_well(self, design: Design, script: Script) -> Bool {
  share = if @purpose == :headpiece { headpiece(script) } else { script }
  @purpose == :strips
    or are_hung_well(@suggestions, share, design.margins, design.stock, design.hanging)
}

pub spec fn Offer.twice_as_long_as_wide(self) -> [Suggestion] {
  @suggestions.filter(it => it.paper.long >= 2 * it.paper.short)
}

pub spec fn Offer.no_smaller_than(self, strips: Suggestion?) -> [Suggestion] {
  letters = strips?.letter_sizes().max() else 0
  @suggestions.filter(it => it.layout.cells().all(cell => cell.size >= letters))
}

// The best fit is picked among the `preferred` suggestions, unless there are none.
pub spec fn Offer.is_settled(self, chosen: Paper?, preferred: [Suggestion]) -> Bool {
  // Only a suggestion is ever shown or printed, and if there are any, one of them is.
  shown = @shown else return @suggestions.is_empty()

  // A chosen paper gives way to the best fit, but only while it's too small.
  @suggestions.has(shown)
    and if any found in @suggestions { found.paper == chosen } {
      shown.paper == chosen
    } else {
      is_best_fit(shown.paper, if preferred.is_empty() { @suggestions } else { preferred })
    }
}

fn settle(
  purpose: Purpose,
  suggestions: [Suggestion],
  chosen: Paper?,
  preferred: [Suggestion],
) -> Offer {
  proved require every one in preferred { suggestions.has(one) }
  claim result.purpose == purpose and result.suggestions == suggestions
  claim result.is_settled(chosen, preferred)

  is_choice_suggested = suggestions.any(it => it.paper == chosen)
  best = best_fit(if preferred.is_empty() { suggestions } else { preferred })
  paper = if is_choice_suggested { chosen } else { best }
  Offer { purpose, suggestions, shown: copy suggestions.first_where(it => it.paper == paper) }
}

pub fn offer_scroll(design: Design, script: Script) -> Offer {
  claim result.purpose == :scroll and result.suits(design, script)
  claim script.is_blank() or result.is_complete(design, script)
  claim script.is_blank() or result.is_hung_well(design, script)
  claim result.is_settled(design.paper, [])

  suggestions: List<Suggestion> = if script.is_blank() {
    []
  } else {
    suggest(script, design.margins, design.stock, design.hanging)
  }

  settle(:scroll, suggestions, design.paper, [])
}

pub fn offer_strips(design: Design, script: Script) -> Offer {
  claim result.purpose == :strips and result.suits(design, script)
  claim result.is_complete(design, script)
  claim result.is_settled(design.strips_paper, result.twice_as_long_as_wide())

  suggestions = suggest_strips(script, design.margins, design.stock)
  narrow = suggestions.filter(it => it.paper.long >= 2 * it.paper.short)
  settle(:strips, suggestions, design.strips_paper, narrow)
}

// `strips` are the ones that are shown, if they have a paper.
pub fn offer_headpiece(design: Design, script: Script, strips: Suggestion?) -> Offer {
  claim result.purpose == :headpiece and result.suits(design, script)
  claim result.is_complete(design, script)
  claim result.is_hung_well(design, script)
  claim result.is_settled(design.headpiece_paper, result.no_smaller_than(strips))

  suggestions = suggest(headpiece(script), design.margins, design.stock, design.hanging)
  letters = strips?.letter_sizes().max() else 0
  large = suggestions.filter(it => it.layout.cells().all(cell => cell.size >= letters))
  settle(:headpiece, suggestions, design.headpiece_paper, large)
}

// The paper that's needed with her smallest brush, and the dedication's usual lines.
pub fn least_for(purpose: Purpose, design: Design, script: Script) -> Extent {
  match purpose {
    :scroll => least_paper(script, design.margins)
    :strips => strip_needed(script, design.margins, script.smallest)
    :headpiece => least_paper(headpiece(script), design.margins)
  }
}

pub fn size_to_cut(purpose: Purpose, least: Extent) -> Paper? {
  if purpose == :strips { Paper.cut_upright_for(least) } else { Paper.cut_for(least) }
}
