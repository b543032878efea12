import ./design { Words }
import ./sheets { sheets_for }

fn shown_for(design: Design) -> Paper? { Proposal(design).shown?.paper }

test "her chosen paper is shown, unless it's too small or out of stock" {
  expect shown_for(Design { paper: Paper(350, 1000) }) == Paper(350, 1000)
  expect shown_for(Design { paper: Paper(200, 300) }) == Paper(300, 600)
  expect shown_for(Design { paper: Paper(999, 999) }) == Paper(300, 600)
}

test "nothing is shown without words, without paper, or with too large a brush" {
  expect shown_for(Design { words: Words { word: " ", dedication: "\n \n" } }) is none
  expect shown_for(Design { stock: [] }) is none
  expect shown_for(Design { smallest: 200, paper: Paper(690, 1380) }) is none
}

// The proofs are about calls that return, so this also looks for a panic.
test "whatever the design, the sheet that she's offered to cut can be shown and printed" (
  given: Design,
) {
  set_time_limit(120s)
  var design = copy given
  design.words.word.add(" An")
  paper = Paper.cut_for(least_paper(design.script(), design.margins)) else return
  design.use_cut_paper(paper)
  shown = Proposal(design).shown else panic("the cut sheet holds it")
  expect shown.paper == paper

  names = sheets_for(shown.layout).map(sheet => sheet.tile.name())
  expect Set.of(names).size == names.size
}
