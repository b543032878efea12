// What the page offers for a design: the papers that hold it, and the one to show and print.
import ./design { Design }
import ./layout { least_paper }
import ./papers { Paper, Suggestion, best_fit, is_best_fit, is_large_enough, is_sound, suggest }
import ./script { Script }

// Only this file can make one, so the page can't pair a design with some other layout.
pub type Proposal {
  pub readonly design: Design,
  pub readonly script: Script,
  pub readonly suggestions: List<Suggestion>,
  pub readonly shown: Suggestion?,
}
  claim @design.is_set_out_in(@script)
  // Each suggestion is a paper of hers that holds everything, inside her margins.
  claim every found in @suggestions {
    @design.stock.has(found.paper) and is_sound(found, @script, @design.margins, @design.hanging)
  }
  // Only a suggestion is ever shown or printed, and if there are any, one of them is.
  claim if @shown is some(shown) { @suggestions.has(shown) } else { @suggestions.is_empty() }
  // A chosen paper gives way to the best fit, but only while it's too small.
  claim if @shown is some(shown) {
    if any found in @suggestions { found.paper == @design.paper } {
      shown.paper == @design.paper
    } else {
      is_best_fit(shown.paper, @suggestions)
    }
  }

pub fn Proposal.new(design: Design) -> Proposal {
  claim result.design == design

  // Once there are words, no paper that's large enough is left out.
  claim result.script.is_blank() or every paper in design.stock {
    if is_large_enough(paper, design.hanging, least_paper(result.script, design.margins)) {
      any found in result.suggestions { found.paper == paper }
    }
  }

  script = design.script()
  suggestions: List<Suggestion> = if script.is_blank() {
    []
  } else {
    suggest(script, design.margins, design.stock, design.hanging)
  }

  is_choice_suggested = suggestions.any(it => it.paper == design.paper)
  paper = if is_choice_suggested { design.paper } else { best_fit(suggestions) }
  shown = copy suggestions.first_where(it => it.paper == paper)
  Proposal { design, script, shown, suggestions }
}
