test "a dedication keeps its lines, however they end, and leaves out the blank ones" {
  design = Design { words: Words { dedication: "\nTặng mẹ\r\n \u{a0}\n\n2027\n" } }
  expect design.script().dedication.map(line => line.map(it => it.text).join(" "))
    == ["Tặng mẹ", "2027"]
}

test "an oval's width is rounded up, and a seal that isn't used takes no space" {
  design = Design { opening_seal: Seal { is_used: true, size: 31 } }
  expect design.script().seals
    == Seals { opening: Extent { width: 16, height: 31 }, name: Extent { width: 25, height: 25 } }
}

test "a design reads back just as it was saved" (design: Design) {
  expect json.decode<Design>(json.encode(design)) == design
}
