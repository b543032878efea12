// What the page offers for a design: the papers that hold it, and the pieces to show and print.
import ./block { Block, Syllable }
import ./design { Design }
import ./geometry { Area, Extent }
import ./layout { keeps_margins, no_syllable_is_spoiled }
import ./offer { Offer }
import ./script { Script }
import ./shares { Piece, Purpose }
import ./strip_place { Strips, are_matched }

// Only this file can make one, so the page can't pair a design with some other layout.
pub type Proposal {
  pub readonly design: Design,
  pub readonly script: Script,
  pub readonly main: Offer,  // This is for the scroll, or for the strips.
  pub readonly headpiece: Offer?,
}
  claim @design.is_set_out_in(@script)
  // There are strips when she asks for them and has a couplet, and then a main word has a
  // headpiece.
  claim @main.purpose
    == if wants_strips(@design, @script) { Purpose.strips } else { Purpose.scroll }
  claim (@headpiece is not none) == (wants_strips(@design, @script) and @script.word.size > 0)
  claim @main.suits(@design, @script)
  claim if @main.purpose == :scroll {
    @main.is_settled(@design.paper, [])
  } else {
    @main.is_settled(@design.strips_paper, @main.twice_as_long_as_wide())
  }
  claim if @headpiece is some(offer) {
    offer.purpose == :headpiece
      and offer.suits(@design, @script)
      and offer.is_settled(@design.headpiece_paper, offer.no_smaller_than(@main.shown))
  }

spec fn wants_strips(design: Design, script: Script) -> Bool {
  design.format == :strips and script.first.size + script.second.size > 0
}

pub fn Proposal.new(design: Design) -> Proposal {
  claim result.design == design

  // Once there are words, no paper that's large enough for the usual wrapping is left out.
  claim result.script.is_blank() or result.main.is_complete(design, result.script)
  claim if result.headpiece is some(offer) { offer.is_complete(design, result.script) }

  // Either way loses no paper to Upright or Sideways, and with no limit, no taller letters.
  claim result.script.is_blank() or result.main.is_hung_well(design, result.script)
  claim if result.headpiece is some(offer) { offer.is_hung_well(design, result.script) }

  script = design.script()
  is_pair = design.format == :strips and script.has_couplet()
  main = Offer(if is_pair { :strips } else { :scroll }, design, script)
  headpiece = if is_pair and not script.word.is_empty() {
    Offer(:headpiece, design, script, strips: main.shown)
  } else {
    none
  }

  Proposal { design, script, main, headpiece }
}

pub fn Proposal.offers(self) -> List<Offer> {
  if @headpiece is some(headpiece) { [@main, headpiece] } else { [@main] }
}

// There are none unless every one of them has a paper.
pub fn Proposal.pieces(self) -> List<Piece> {
  claim result.is_empty()
    == (@main.suggestions.is_empty() or @headpiece?.suggestions.is_empty() == true)
  claim every piece in result {
    piece.layout.holds(piece.role.share_of(@script), @design.margins)
  }

  claim if not result.is_empty() and not wants_strips(@design, @script) {
    result.size == 1
      and result[0].role == :scroll
      and @main.shown?.layouts == :single(result[0].layout)
  }

  claim if not result.is_empty() and wants_strips(@design, @script) {
    result.size == (if @script.word.is_empty() { 2 } else { 3 })
      and result[0].role == :first_strip
      and result[1].role == :second_strip
      and @main.shown?.layouts
        == :pair(Strips { first: result[0].layout, second: result[1].layout })
      and are_matched(result[0].layout, result[1].layout)
      and (result.size == 2
        or (result[2].role == :headpiece
          and @headpiece?.shown?.layouts == :single(result[2].layout)))
  }

  if @main.shown is none { return [] }
  headpiece = @headpiece else return @main.pieces()
  if headpiece.shown is none { [] } else { @main.pieces() + headpiece.pieces() }
}

spec fn syllables_in(block: Block) -> [Syllable] { block.cells.map(cell => cell.syllable) }

// Just one piece has room for the seal, if she uses it, and that room is the seal's size.
spec fn is_stamped_once(spaces: [Area], seal: Extent) -> Bool {
  any holder in 0..spaces.size {
    spaces[holder].extent() == seal
      and every i, space in spaces { i == holder or space.extent() == Extent {} }
  }
}

// However the words are shared out, nothing is left off the pieces, or is on two of them.
pub proof fn nothing_is_lost_or_doubled(proposal: Proposal) {
  spec pieces = proposal.pieces()
  spec script = proposal.script

  require not proposal.pieces().is_empty()

  claim pieces.flat_map(it => syllables_in(it.layout.passages.word)) == script.word
  claim pieces.flat_map(it => syllables_in(it.layout.passages.first)) == script.first
  claim pieces.flat_map(it => syllables_in(it.layout.passages.second)) == script.second
  claim pieces.flat_map(it => syllables_in(it.layout.passages.dedication))
    == script.dedication.flat_map(it => it)
  claim is_stamped_once(pieces.map(it => it.layout.areas.opening), script.seals.opening)
  claim is_stamped_once(pieces.map(it => it.layout.areas.name), script.seals.name)
  claim is_stamped_once(pieces.map(it => it.layout.areas.studio), script.seals.studio)

  prove every piece in pieces {
    syllables_in(piece.layout.passages.dedication)
      == piece.role.share_of(script).dedication.flat_map(it => it)
  }

  prove shares.first_strip(script).dedication + shares.second_strip(script).dedication
    == script.dedication
  if pieces.size == 1 {
    prove pieces == [pieces[0]]
  } else if pieces.size == 2 {
    prove pieces == [pieces[0], pieces[1]]
  } else {
    prove pieces == [pieces[0], pieces[1], pieces[2]]
  }
}

// On no piece is a letter too small for her brush, or in one of her margins.
pub proof fn no_piece_is_spoiled(proposal: Proposal, piece: Piece) {
  require proposal.pieces().has(piece)
  claim every cell in piece.layout.cells() {
    cell.size >= proposal.design.smallest
      and keeps_margins(cell.area, piece.layout.paper, proposal.design.margins)
  }

  no_syllable_is_spoiled(
    piece.layout,
    piece.role.share_of(proposal.script),
    proposal.design.margins,
  )
}

// No letter that's listed, shown or printed is too large for her brush.
pub proof fn no_letter_is_too_large(proposal: Proposal, largest: Int) {
  require proposal.design.largest == largest
  claim every offer in proposal.offers() {
    every found in offer.suggestions {
      every size in found.letter_sizes() { size <= largest }
    }
  }

  claim every piece in proposal.pieces() {
    every cell in piece.layout.cells() { cell.size <= largest }
  }
}
