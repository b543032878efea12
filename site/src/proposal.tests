import ./block { Cell }
import ./design { Seal, Words }
import ./offer { least_for, size_to_cut }
import ./papers { Paper }
import ./scroll_draft { least_paper }
import ./shares { Purpose }
import ./sheets { sheets_for }
import ./suggestion { Suggestion }

fn shown_for(design: Design) -> Paper? { Proposal(design).main.shown?.paper }

test "her chosen paper is shown, unless it's too small or out of stock" {
  expect shown_for(Design { paper: Paper(350, 1000) }) == Paper(350, 1000)
  expect shown_for(Design { paper: Paper(200, 300) }) == Paper(300, 600)
  expect shown_for(Design { paper: Paper(999, 999) }) == Paper(300, 600)
}

test "nothing is shown without words, without paper, or with too large a brush" {
  expect shown_for(Design { words: Words { word: " ", dedication: "\n \n" } }) is none
  expect shown_for(Design { stock: [] }) is none
  expect shown_for(Design { smallest: 200, paper: Paper(690, 1380) }) is none
}

// The page then offers no sheet to cut, since none would help.
fn has_no_size(design: Design) -> Bool {
  design.largest is some(largest) and largest < design.smallest
}

// The proofs are about calls that return, so this also looks for a panic.
test "whatever the design, the sheet that she's offered to cut can be shown and printed" (
  given: Design,
) {
  set_time_limit(120s)
  var design = Design { ..given, format: :scroll }
  design.words.word.add(" An")
  paper = Paper.cut_for(least_paper(design.script(), design.margins)) else return
  design.use_cut_paper(:scroll, paper)
  if has_no_size(design) {
    expect Proposal(design).main.suggestions.is_empty()
    return
  }

  proposal = Proposal(design)
  expect proposal.main.shown?.paper == paper

  names = sheets_for(proposal.pieces()[0].layout).map(sheet => sheet.tile.name())
  expect Set.of(names).size == names.size
}

const pair = Design { format: :strips }
const unused = Seal { is_used: false, size: 20 }

fn papers_of(design: Design) -> List<Text> {
  Proposal(design).pieces().map(it => "{it.layout.paper.width} by {it.layout.paper.height}")
}

test "the strips' best fit is at least twice as long as wide, if any such paper is listed" {
  short = Words { first: "an khang", second: "thịnh vượng" }
  design = Design {
    ..pair,
    words: short,
    stock: [Paper(300, 400), Paper(300, 599), Paper(300, 600)],
  }

  expect Proposal(design).main.suggestions.size == 3 and shown_for(design) == Paper(300, 600)
  expect shown_for(Design { ..design, stock: design.stock[..2] }) == Paper(300, 400)
  expect shown_for(Design { ..design, strips_paper: Paper(300, 599) }) == Paper(300, 599)
}

test "the headpiece's best fit has a word as large as the strips' letters, if any paper does" {
  var design = Design { ..pair, opening_seal: unused, name_seal: unused }
  design.words = Words { word: "Phúc", first: "an", second: "an" }
  design.stock = [Paper(200, 300), Paper(300, 400)]
  design.strips_paper = Paper(200, 300)

  // On 20 cm "an" is 119 mm, and on 30 cm it's 205. "Phúc" is 88 mm on one, and 147 on the other.
  expect papers_of(design) == ["200 by 300", "200 by 300", "400 by 300"]
  design.strips_paper = Paper(300, 400)
  expect papers_of(design) == ["300 by 400", "300 by 400", "300 by 200"]
}

// "an" is 97 by 49 mm, in a space of 190 by 610. The seal adds 29 + 17 one way, and 123 the other.
test "the strips' fill is that of the fuller one" {
  for (opening, name) in [
    (Seal { is_used: true, size: 34 }, unused),
    (unused, Seal { is_used: true, size: 17 }),
  ] {
    design = Design {
      ..pair,
      opening_seal: opening,
      name_seal: name,
      strips_paper: Paper(250, 700),
    }

    shown = Proposal(Design { ..design, words: Words { first: "an", second: "an" } }).main.shown
    expect shown?.fill == 143 * 172 * 100 / (190 * 610)
  }
}

test "settings that strips don't use make no difference to them" (given: Design) {
  set_time_limit(120s)
  design = Design { ..pair, paper: given.paper, style: given.style }
  var plain = copy pair
  (plain.style.word, plain.style.is_from_right) = (given.style.word, given.style.is_from_right)
  expect Proposal(design).pieces() == Proposal(plain).pieces()
  expect Proposal(Design { ..design, hanging: given.hanging }).main == Proposal(plain).main
}

fn cells_of(suggestion: Suggestion) -> List<Cell> {
  :single(layout) = suggestion.layouts else panic("it isn't for strips")
  layout.cells()
}

test "a headpiece gets just the layouts that its word would alone, without seals" (given: Design) {
  set_time_limit(120s)
  words = Words { ..pair.words, word: "{given.words.word} An" }
  design = Design { ..pair, words, style: given.style, hanging: given.hanging }
  alone = Design {
    ..design,
    format: :scroll,
    words: Words { word: words.word },
    opening_seal: unused,
    name_seal: unused,
  }

  expect Proposal(design).headpiece?.suggestions.map(it => (it.paper, it.fill, cells_of(it)))
    == Proposal(alone).main.suggestions.map(it => (it.paper, it.fill, cells_of(it)))
}

test "whatever the design, the sheets that she's offered to cut give three pieces" (given: Design) {
  set_time_limit(120s)
  var design = Design { ..given, format: :strips }
  design.words.word.add(" An")
  design.words.second.add(" an")
  for purpose in [Purpose.strips, Purpose.headpiece] {
    paper = size_to_cut(purpose, least_for(purpose, design, design.script())) else return
    design.use_cut_paper(purpose, paper)
  }

  proposal = Proposal(design)
  if has_no_size(design) {
    expect proposal.offers().all(offer => offer.suggestions.is_empty())
    return
  }

  for offer in proposal.offers() { expect offer.shown?.paper == design.paper_for(offer.purpose) }
  expect proposal.pieces().map(it => it.role) == [:first_strip, :second_strip, :headpiece]
  expect design.paper == given.paper
  for piece in proposal.pieces() { expect not sheets_for(piece.layout).is_empty() }
}

// A generated design seldom has much paper or a small brush, so this keeps the usual ones.
test "against no limit, each paper keeps its layout or has its tallest letters at just the limit" (
  given: Design,
  parts: u8,
  over: u8,
) {
  set_time_limit(120s)
  var free = Design { format: given.format, style: given.style, hanging: given.hanging }
  if parts % 2 == 1 { free.words.word = "" }
  if parts / 2 % 2 == 1 { (free.words.first, free.words.second) = ("", "") }
  largest = 10 * given.style.emphasis + Int(over) / 2
  limited = Proposal(Design { ..free, largest }).offers()
  for i, offer in Proposal(free).offers() {
    expect limited[i].suggestions.size == offer.suggestions.size
    for j, before in offer.suggestions {
      after = limited[i].suggestions[j]
      if before.letter_sizes().all(size => size <= largest) {
        expect after == before
      } else {
        expect after.letter_sizes().max() == largest and after.hung() == before.hung()
      }
    }
  }
}

// Unbroken, this line and the name seal would be over the 140 between the margins.
test "a dedication that can't be written any smaller wraps at her margins, and costs the word nothing" {
  for dedication in ["", "Kính tặng cha mẹ nhân"] {
    words = Words { word: "Phúc", dedication }
    design = Design { words, hanging: :upright, stock: [Paper(200, 300)] }
    expect Proposal(design).main.shown?.letter_sizes()[0] == 60
  }
}
