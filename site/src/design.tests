import ./samples { saved_before_strips }

test "a dedication keeps its lines, however they end, and leaves out the blank ones" {
  design = Design { words: Words { dedication: "\nTặng mẹ\r\n \u{a0}\n\n2027\n" } }
  expect design.script().dedication.map(line => line.map(it => it.text).join(" "))
    == ["Tặng mẹ", "2027"]
}

test "an oval's width is rounded up, and a seal that isn't used takes no space" {
  design = Design { opening_seal: Seal { is_used: true, size: 31 } }
  expect design.script().seals
    == Seals { opening: Extent { width: 16, height: 31 }, name: Extent { width: 25, height: 25 } }
}

test "a design reads back just as it was saved" (design: Design) {
  expect json.decode<Design>(json.encode(design)) == design
}

test "removing a paper clears each choice of it, and no other" {
  (gone, kept) = (Paper(250, 700), Paper(300, 400))
  var design = Design { paper: kept, strips_paper: gone, headpiece_paper: gone }
  design.remove_paper(gone)
  expect Purpose.all.map(it => design.paper_for(it)) == [kept, none, none]
}

test "cutting strips leaves alone how the headpiece hangs" {
  var design = Design { hanging: :sideways }
  design.use_cut_paper(:strips, Paper(210, 900))
  expect design.hanging == :sideways and design.strips_paper == Paper(210, 900)
}

test "work that was saved before there were strips opens unchanged, as one scroll" {
  expect json.decode<Design>(saved_before_strips) == Design {
    words: Words { word: "Lộc", first: "an khang", second: "như ý", dedication: "Tặng mẹ" },
    format: :scroll,
    style: Style { arrangement: :between, emphasis: 3 },
    tint: :gold,
    smallest: 12,
    largest: none,
    margins: Margins { top: 65 },
    stock: [Paper(400, 600)],
    hanging: :upright,
    paper: Paper(400, 600),
  }
}
