// What the page offers for a design: the papers that hold it, and the pieces to show and print.
import ./design { Design }
import ./layout { Layout, least_paper }
import ./offer { Offer, offer_headpiece, offer_scroll, offer_strips }
import ./papers { is_large_enough, is_sound }
import ./script { Script }

// Only this file can make one, so the page can't pair a design with some other layout.
pub type Proposal {
  pub readonly design: Design,
  pub readonly script: Script,
  pub readonly main: Offer,  // This is for the scroll, or for the strips.
  pub readonly headpiece: Offer?,
}
  claim @design.is_set_out_in(@script)
  // Each suggestion is a paper of hers that holds everything, inside her margins.
  claim @main.purpose != :scroll or every found in @main.suggestions {
    @design.stock.has(found.paper) and is_sound(found, @script, @design.margins, @design.hanging)
  }
  claim @main.purpose != :scroll or @main.is_settled(@design.paper, [])

pub fn Proposal.new(design: Design) -> Proposal {
  claim result.design == design

  // Once there are words, no paper that's large enough is left out.
  claim result.main.purpose != :scroll or result.script.is_blank() or every paper in design.stock {
    if is_large_enough(paper, design.hanging, least_paper(result.script, design.margins)) {
      any found in result.main.suggestions { found.paper == paper }
    }
  }

  script = design.script()
  if design.format == :scroll or not script.has_couplet() {
    return Proposal { design, main: offer_scroll(design, script), headpiece: none, script }
  }

  main = offer_strips(design, script)
  headpiece = if script.word.is_empty() {
    none
  } else {
    offer_headpiece(design, script, main.shown)
  }

  Proposal { design, script, main, headpiece }
}

pub fn Proposal.offers(self) -> List<Offer> {
  if @headpiece is some(headpiece) { [@main, headpiece] } else { [@main] }
}

pub table Role | label: Str {
  scroll       | "Scroll"
  first_strip  | "First strip"
  second_strip | "Second strip"
  headpiece    | "Headpiece"
}

// One sheet of good paper, and what goes on it.
pub data Piece { key role: Role, layout: Layout }

// There are none unless every one of them has a paper.
pub fn Proposal.pieces(self) -> List<Piece> {
  shown = @main.shown else return []
  mate = shown.mate else return [Piece { role: :scroll, layout: shown.layout }]
  var pieces: List<Piece> = [
    Piece { role: :first_strip, layout: shown.layout },
    Piece { role: :second_strip, layout: mate },
  ]
  if @headpiece is some(headpiece) {
    word = headpiece.shown else return []
    pieces.push(Piece { role: :headpiece, layout: word.layout })
  }

  pieces
}
