import ./design { Words }

fn shown_for(design: Design) -> Paper? { Proposal(design).shown?.paper }

test "her chosen paper is shown, unless it's too small or out of stock" {
  expect shown_for(Design { paper: Paper(350, 1000) }) == Paper(350, 1000)
  expect shown_for(Design { paper: Paper(200, 300) }) == Paper(300, 600)
  expect shown_for(Design { paper: Paper(999, 999) }) == Paper(300, 600)
}

test "nothing is shown without words, without paper, or with too large a brush" {
  expect shown_for(Design { words: Words { word: " ", dedication: "\n \n" } }) is none
  expect shown_for(Design { stock: [] }) is none
  expect shown_for(Design { smallest: 200, paper: Paper(690, 1380) }) is none
}
