// The papers that hold a scroll, a pair of strips or a headpiece, and the one to show and print.
import ./design { Design }
import ./geometry { Extent }
import ./papers { Paper, is_large_enough }
import ./script { Script }
import ./scroll_draft { least_paper }
import ./shares { Piece, Purpose }
import ./strip_draft { strip_needed }
import ./strip_fit { has_room_for_strips }
import ./suggestion {
  Suggestion, are_hung_well, best_fit, is_best_fit, is_sound, is_sound_pair, suggest,
  suggest_strips,
}

pub data Offer { key purpose: Purpose, suggestions: List<Suggestion>, shown: Suggestion? }

// For a headpiece, `strips` are the ones that are shown, if they have a paper.
pub fn Offer.new(
  purpose: Purpose,
  design: Design,
  script: Script,
  strips: Suggestion? = none,
) -> Offer {
  claim result.purpose == purpose and result.suits(design, script)
  claim (purpose == :scroll and script.is_blank()) or result.is_complete(design, script)
  claim (purpose == :scroll and script.is_blank()) or result.is_hung_well(design, script)
  claim match purpose {
    :scroll => result.is_settled(design.paper, [])
    :strips => result.is_settled(design.strips_paper, result.twice_as_long_as_wide())
    :headpiece => result.is_settled(design.headpiece_paper, result.no_smaller_than(strips))
  }

  share = purpose.share_of(script)
  suggestions: List<Suggestion> = match purpose {
    :scroll if script.is_blank() => []
    :scroll | :headpiece => suggest(share, design.margins, design.stock, design.hanging)
    :strips => suggest_strips(share, design.margins, design.stock)
  }

  settle(
    purpose,
    suggestions,
    design.paper_for(purpose),
    preferred_for(purpose, suggestions, strips),
  )
}

// Strips look best long and narrow, and a headpiece's word shouldn't be smaller than their letters.
fn preferred_for(
  purpose: Purpose,
  suggestions: [Suggestion],
  strips: Suggestion?,
) -> List<Suggestion> {
  match purpose {
    :scroll => []
    :strips => suggestions.filter(it => it.paper.long >= 2 * it.paper.short)
    :headpiece => {
      letters = strips?.letter_sizes().max() else 0
      suggestions.filter(
        it => it.layouts is :single(layout) and layout.cells().all(cell => cell.size >= letters)
      )
    }
  }
}

fn settle(
  purpose: Purpose,
  suggestions: [Suggestion],
  chosen: Paper?,
  preferred: [Suggestion],
) -> Offer {
  proved require every one in preferred { suggestions.has(one) }
  claim result.purpose == purpose and result.suggestions == suggestions
  claim result.is_settled(chosen, preferred)

  is_choice_suggested = suggestions.any(it => it.paper == chosen)
  best = best_fit(if preferred.is_empty() { suggestions } else { preferred })
  paper = if is_choice_suggested { chosen } else { best }
  Offer { purpose, suggestions, shown: copy suggestions.first_where(it => it.paper == paper) }
}

// What's written on the paper that's shown, if there is one.
pub fn Offer.pieces(self) -> List<Piece> {
  shown = @shown else return []
  match shown.layouts {
    :single(layout) if @purpose == :headpiece => [Piece { role: :headpiece, layout }]
    :single(layout) => [Piece { role: :scroll, layout }]
    :pair(strips) => [
      Piece { role: :first_strip, layout: strips.first },
      Piece { role: :second_strip, layout: strips.second },
    ]
  }
}

// The paper that's needed with her smallest brush, and the dedication's usual lines.
pub fn least_for(purpose: Purpose, design: Design, script: Script) -> Extent {
  share = purpose.share_of(script)
  if purpose == :strips {
    strip_needed(share, design.margins, share.smallest)
  } else {
    least_paper(share, design.margins)
  }
}

pub fn size_to_cut(purpose: Purpose, least: Extent) -> Paper? {
  if purpose == :strips { Paper.cut_upright_for(least) } else { Paper.cut_for(least) }
}

// Each suggestion is a paper of hers that holds all that goes on it, inside her margins.
pub spec fn Offer.suits(self, design: Design, script: Script) -> Bool {
  share = @purpose.share_of(script)
  every found in @suggestions {
    design.stock.has(found.paper)
      and if @purpose == :strips {
        is_sound_pair(found, share, design.margins)
      } else {
        is_sound(found, share, design.margins, design.hanging)
      }
  }
}

spec fn has_room_for(purpose: Purpose, share: Script, paper: Paper, design: Design) -> Bool {
  if purpose == :strips {
    return has_room_for_strips(paper.upright(), share, design.margins)
  }

  least_paper(share, design.margins) returns _
    and is_large_enough(paper, design.hanging, least_paper(share, design.margins))
}

// No paper that's large enough for the usual wrapping is left out.
pub spec fn Offer.is_complete(self, design: Design, script: Script) -> Bool {
  every paper in design.stock {
    if script.can_be_written()
        and has_room_for(@purpose, @purpose.share_of(script), paper, design) {
      any found in @suggestions { found.paper == paper }
    }
  }
}

// The way that a paper hangs never costs her that paper or, with no limit, taller letters.
pub spec fn Offer.is_hung_well(self, design: Design, script: Script) -> Bool {
  share = @purpose.share_of(script)
  @purpose == :strips
    or are_hung_well(@suggestions, share, design.margins, design.stock, design.hanging)
}

pub spec fn Offer.twice_as_long_as_wide(self) -> [Suggestion] {
  @suggestions.filter(it => it.paper.long >= 2 * it.paper.short)
}

pub spec fn Offer.no_smaller_than(self, strips: Suggestion?) -> [Suggestion] {
  letters = strips?.letter_sizes().max() else 0
  @suggestions.filter(
    it => it.layouts is :single(layout) and layout.cells().all(cell => cell.size >= letters)
  )
}

// The best fit is picked among the `preferred` suggestions, unless there are none.
pub spec fn Offer.is_settled(self, chosen: Paper?, preferred: [Suggestion]) -> Bool {
  // Only a suggestion is ever shown or printed, and if there are any, one of them is.
  shown = @shown else return @suggestions.is_empty()

  // A chosen paper gives way to the best fit, but only while it's too small.
  @suggestions.has(shown)
    and if any found in @suggestions { found.paper == chosen } {
      shown.paper == chosen
    } else {
      is_best_fit(shown.paper, if preferred.is_empty() { @suggestions } else { preferred })
    }
}
