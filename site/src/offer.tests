import ./design { Words }
import ./proposal { Proposal }
import ./samples { as_strips, unused_seal }

fn shown_for(design: Design) -> Paper? { Proposal(design).main.shown?.paper }

test "her chosen paper is shown, unless it's too small or out of stock" {
  expect shown_for(Design { paper: Paper(350, 1000) }) == Paper(350, 1000)
  expect shown_for(Design { paper: Paper(200, 300) }) == Paper(300, 600)
  expect shown_for(Design { paper: Paper(999, 999) }) == Paper(300, 600)
}

test "nothing is shown without words, without paper, or with too large a brush" {
  expect shown_for(Design { words: Words { word: " ", dedication: "\n \n" } }) is none
  expect shown_for(Design { stock: [] }) is none
  expect shown_for(Design { smallest: 200, paper: Paper(690, 1380) }) is none
}

fn papers_of(design: Design) -> List<Text> {
  Proposal(design).pieces().map(it => "{it.layout.paper.width} by {it.layout.paper.height}")
}

test "the strips' best fit is at least twice as long as wide, if any such paper is listed" {
  short = Words { first: "an khang", second: "thịnh vượng" }
  design = Design {
    ..as_strips,
    words: short,
    stock: [Paper(300, 400), Paper(300, 599), Paper(300, 600)],
  }

  expect Proposal(design).main.suggestions.size == 3 and shown_for(design) == Paper(300, 600)
  expect shown_for(Design { ..design, stock: design.stock[..2] }) == Paper(300, 400)
  expect shown_for(Design { ..design, strips_paper: Paper(300, 599) }) == Paper(300, 599)
}

test "the headpiece's best fit has a word as large as the strips' letters, if any paper does" {
  var design = Design { ..as_strips, opening_seal: unused_seal, name_seal: unused_seal }
  design.words = Words { word: "Phúc", first: "an", second: "an" }
  design.stock = [Paper(200, 300), Paper(300, 400)]
  design.strips_paper = Paper(200, 300)

  // On 20 cm "an" is 119 mm, and on 30 cm it's 205. "Phúc" is 88 mm on one, and 147 on the other.
  expect papers_of(design) == ["200 by 300", "200 by 300", "400 by 300"]
  design.strips_paper = Paper(300, 400)
  expect papers_of(design) == ["300 by 400", "300 by 400", "300 by 200"]
}
