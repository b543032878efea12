import ./block { Cell }
import ./design { Seal, Words }
import ./offer { least_for, size_to_cut }
import ./papers { Paper }
import ./samples { as_strips, unused_seal }
import ./scroll_draft { least_paper }
import ./shares { Purpose }
import ./sheets { sheets_for }
import ./suggestion { Suggestion }

// The page then offers no sheet to cut, since none would help.
fn has_no_size(design: Design) -> Bool {
  design.largest is some(largest) and largest < design.smallest
}

// The proofs are about calls that return, so this also looks for a panic.
test "whatever the design, the sheet that she's offered to cut can be shown and printed" (
  given: Design,
) {
  set_time_limit(120s)
  var design = Design { ..given, format: :scroll }
  design.words.word.add(" An")
  paper = Paper.cut_for(least_paper(design.script(), design.margins)) else return
  design.use_cut_paper(:scroll, paper)
  if has_no_size(design) {
    expect Proposal(design).main.suggestions.is_empty()
    return
  }

  proposal = Proposal(design)
  expect proposal.main.shown?.paper == paper

  names = sheets_for(proposal.pieces()[0].layout).map(sheet => sheet.tile.name())
  expect Set.of(names).size == names.size
}

// "an" is 97 by 49 mm, in a space of 190 by 610. The seal adds 29 + 17 one way, and 123 the other.
test "the strips' fill is that of the fuller one" {
  for (opening, name) in [
    (Seal { is_used: true, size: 34 }, unused_seal),
    (unused_seal, Seal { is_used: true, size: 17 }),
  ] {
    design = Design {
      ..as_strips,
      opening_seal: opening,
      name_seal: name,
      strips_paper: Paper(250, 700),
    }

    shown = Proposal(Design { ..design, words: Words { first: "an", second: "an" } }).main.shown
    expect shown?.fill == 143 * 172 * 100 / (190 * 610)
  }
}

test "settings that strips don't use make no difference to them" (given: Design) {
  set_time_limit(120s)
  design = Design { ..as_strips, paper: given.paper, style: given.style }
  var plain = copy as_strips
  (plain.style.word, plain.style.is_from_right) = (given.style.word, given.style.is_from_right)
  expect Proposal(design).pieces() == Proposal(plain).pieces()
  expect Proposal(Design { ..design, hanging: given.hanging }).main == Proposal(plain).main
}

fn cells_of(suggestion: Suggestion) -> List<Cell> {
  :single(layout) = suggestion.layouts else panic("it isn't for strips")
  layout.cells()
}

test "a headpiece gets just the layouts that its word would alone, without seals" (given: Design) {
  set_time_limit(120s)
  words = Words { ..as_strips.words, word: "{given.words.word} An" }
  design = Design { ..as_strips, words, style: given.style, hanging: given.hanging }
  alone = Design {
    ..design,
    format: :scroll,
    words: Words { word: words.word },
    opening_seal: unused_seal,
    name_seal: unused_seal,
  }

  expect Proposal(design).headpiece?.suggestions.map(it => (it.paper, it.fill, cells_of(it)))
    == Proposal(alone).main.suggestions.map(it => (it.paper, it.fill, cells_of(it)))
}

test "whatever the design, the sheets that she's offered to cut give three pieces" (given: Design) {
  set_time_limit(120s)
  var design = Design { ..given, format: :strips }
  design.words.word.add(" An")
  design.words.second.add(" an")
  for purpose in [Purpose.strips, Purpose.headpiece] {
    paper = size_to_cut(purpose, least_for(purpose, design, design.script())) else return
    design.use_cut_paper(purpose, paper)
  }

  proposal = Proposal(design)
  if has_no_size(design) {
    expect proposal.offers().all(offer => offer.suggestions.is_empty())
    return
  }

  for offer in proposal.offers() { expect offer.shown?.paper == design.paper_for(offer.purpose) }
  expect proposal.pieces().map(it => it.role) == [:first_strip, :second_strip, :headpiece]
  expect design.paper == given.paper
  for piece in proposal.pieces() { expect not sheets_for(piece.layout).is_empty() }
}

// A generated design seldom has much paper or a small brush, so this keeps the usual ones.
test "against no limit, each paper keeps its layout or has its tallest letters at just the limit" (
  given: Design,
  parts: u8,
  over: u8,
) {
  set_time_limit(120s)
  var free = Design { format: given.format, style: given.style, hanging: given.hanging }
  if parts % 2 == 1 { free.words.word = "" }
  if parts / 2 % 2 == 1 { (free.words.first, free.words.second) = ("", "") }
  largest = 10 * given.style.emphasis + Int(over) / 2
  limited = Proposal(Design { ..free, largest }).offers()
  for i, offer in Proposal(free).offers() {
    expect limited[i].suggestions.size == offer.suggestions.size
    for j, before in offer.suggestions {
      after = limited[i].suggestions[j]
      if before.letter_sizes().all(size => size <= largest) {
        expect after == before
      } else {
        expect after.letter_sizes().max() == largest and after.hung() == before.hung()
      }
    }
  }
}

// Unbroken, this line and the name seal would be over the 140 between the margins.
test "a dedication that can't be written any smaller wraps at her margins, and costs the word nothing" {
  for dedication in ["", "Kính tặng cha mẹ nhân"] {
    words = Words { word: "Phúc", dedication }
    design = Design { words, hanging: :upright, stock: [Paper(200, 300)] }
    expect Proposal(design).main.shown?.letter_sizes()[0] == 60
  }
}
