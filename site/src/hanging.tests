import test_tabs { css, open_tab }
import ./arrangement { Style }
import ./driving { open_with_phrase, set_size, turn }
import ./papers { usual_stock }
import ./reading { captions, fill_on, measured, paper_shown, sizes_listed, tallest_on }
import ./samples { drawn_case, plain, usual_margins }
import ./suggestion { Suggestion, suggest }

fn hung(script: Script, paper: Paper) -> List<(Int, Int)> {
  suggest(script, usual_margins, [paper], :either).map(it => (it.hung().width, it.fill))
}

// At 40 mm the word is 40 by 102. That would fill 15% of the paper sideways, and fills 13% upright.
test "a limit changes a paper's fill, but not the way that it hangs" {
  script = Script { word: plain("An An"), style: Style { word: :downward }, smallest: 10 }
  expect hung(script, Paper(200, 300)) == [(200, 58)]
  expect hung(Script { ..script, largest: 40 }, Paper(200, 300)) == [(200, 13)]
}

test "a paper that only holds a word without its emphasis is listed if her limit takes that away" {
  script = Script { word: plain("Nghiêng Nghiêng"), first: plain("an"), smallest: 10 }
  expect hung(script, Paper(200, 300)) == []
  expect hung(Script { ..script, largest: 33 }, Paper(200, 300)) == []
  expect hung(Script { ..script, largest: 32 }, Paper(200, 300)).map(it => it.0) == [300]
}

// With the usual lines, this takes 172 by 262 mm beside a word of 20, so it would only fit upright.
test "a paper isn't turned for a dedication that fits with longer lines the way it would have hung" {
  script = Script {
    word: plain("khang khang"),
    dedication: [plain("khang ".repeat(40))],
    smallest: 10,
  }

  expect hung(script, Paper(250, 330)).map(it => it.0) == [330]
  expect hung(Script { ..script, largest: 20 }, Paper(250, 330)).map(it => it.0) == [330]
}

fn hang(script: Script, paper: Paper, hanging: Hanging) -> Suggestion? {
  copy suggest(script, usual_margins, [paper], hanging).first()
}

fn tallest_and_fill(script: Script, paper: Paper, hanging: Hanging) -> (Int, Int)? {
  found = try hang(script, paper, hanging)
  (try found.letter_sizes().max(), found.fill)
}

// The margins leave 340 by 311 mm upright and 341 by 310 sideways, and the word is 340 by 204.
test "a paper with the same letters and the same fill both ways is upright" {
  (script, paper) = (Script { word: plain("Phúc"), smallest: 10 }, Paper(400, 401))
  expect tallest_and_fill(script, paper, each(Hanging.upright, Hanging.sideways)) == some((170, 65))
  expect hung(script, paper) == [(400, 65)]
}

// The margins leave 140 by 210 mm upright and 240 by 110 sideways, which is less to fill.
test "a paper that would be too small with no limit goes by its layouts with the limit" {
  script = Script { word: plain("Nghiêng Nghiêng"), first: plain("an"), smallest: 10, largest: 18 }
  paper = Paper(200, 300)
  expect hung(Script { ..script, largest: none }, paper) == []
  expect tallest_and_fill(script, paper, each(Hanging.upright, Hanging.sideways))?.0 == 18
  expect hung(script, paper).map(it => it.0) == [300]
}

// The owner's rule, from what Upright and Sideways list. It's none if neither lists the paper.
fn way_to_hang(script: Script, paper: Paper) -> Hanging? {
  (upright, sideways) = (hang(script, paper, :upright), hang(script, paper, :sideways))
  tall = upright else return sideways.map(_ => Hanging.sideways)
  wide = sideways else return :upright
  if script.largest is not none
      and way_to_hang(Script { ..script, largest: none }, paper) is some(way) {
    return way
  }

  lead = (wide.letter_sizes().max() else 0) - (tall.letter_sizes().max() else 0)
  if lead > 0 or (lead == 0 and wide.fill > tall.fill) { :sideways } else { :upright }
}

// One drawn paper seldom tells the rule from a wrong one, so each script tries several.
fn papers_around(drawn: Extent) -> List<Paper> {
  usual_stock[..6] + [Paper(drawn.width, drawn.height)]
}

test "Either way goes by the tallest letters, then by fill, and as it would with no limit" (
  seed: u64,
  style: Style,
) {
  set_time_limit(5m)
  (script, drawn) = drawn_case(seed, style)
  for paper in papers_around(drawn) {
    expected = if way_to_hang(script, paper) is some(way) { hang(script, paper, way) } else { none }
    expect hang(script, paper, :either) == expected
  }
}

test "with no limit, no syllable is smaller on Either way than on Upright or Sideways" (
  seed: u64,
  style: Style,
) {
  set_time_limit(5m)
  (given, drawn) = drawn_case(seed, style)
  script = Script { ..given, largest: none }
  for paper in papers_around(drawn) {
    sizes = hang(script, paper, :either)?.letter_sizes() else []
    for way in [Hanging.upright, Hanging.sideways] {
      fixed = hang(script, paper, way) else continue
      for i, size in fixed.letter_sizes() { expect sizes[i] >= size }
    }
  }
}

// The rest read the page back, with "Hang it" on Either way.

const to_parents = "Kính tặng cha mẹ nhân dịp xuân Đinh Mùi"

test "a paper stays upright for its larger word, though it would be fuller sideways"
    with test_tabs {
  set_time_limit(120s)
  tab = open_with_phrase("Học", to_parents)
  expect sizes_listed(tab).get("30 × 40 cm") == "10–90 mm" and fill_on(tab, "30 × 40 cm") == "69%"
  expect not sizes_listed(tab).has("40 × 30 cm")

  tab.click("30 × 40 cm")
  expect paper_shown(tab) == "300 by 400"
  expect captions(tab)[0].starts_with("30 × 40 cm · word 90 mm")
  expect tab.count(css(".stage .ink[aria-label='Học'][transform$='scale(0.9)']")) == 1

  word = measured(tab)[0]
  expect (word.name, word.centre, word.size) == ("Học", "150", "90")

  tab.set_printing(true)
  expect tab.texts(css(".sheet > p:first-child")) == [
    "A1 Row 1, column 1 · 30 × 40 cm", "B1 Row 1, column 2 · 30 × 40 cm",
    "A2 Row 2, column 1 · 30 × 40 cm", "B2 Row 2, column 2 · 30 × 40 cm",
  ]
  printed = ".sheet .ink[aria-label='Học']"
  expect 0 < tab.count(css(printed)) == tab.count(css("{printed}[transform$='scale(0.9)']"))

  tab.set_printing(false)
  tab.click("Sideways")
  expect sizes_listed(tab).get("40 × 30 cm") == "10–58 mm"
  expect captions(tab)[0].starts_with("40 × 30 cm · word 58 mm")
}

test "with a largest size, a paper hangs as it would with none" with test_tabs {
  set_time_limit(120s)
  tab = open_with_phrase("Học", to_parents)
  set_size(tab, "Largest size", "70")
  expect sizes_listed(tab).get("30 × 40 cm") == "10–70 mm"
  set_size(tab, "Largest size", "55")
  for paper in ["30 × 40 cm", "30 × 60 cm"] { expect sizes_listed(tab).get(paper) == "10–55 mm" }
}

test "a long dedication doesn't turn a paper to a smaller word, with a couplet or without"
    with test_tabs {
  set_time_limit(120s)
  tab = open_with_phrase(
    "Hiếu",
    "Kính tặng thầy Trần Quốc Bình nhân dịp đầu xuân năm mới an khang thịnh vượng",
  )

  expect sizes_listed(tab).get("40 × 60 cm") == "10–109 mm"
  tab.click("Words")
  tab.type("Main word", "Thọ")
  for field in ["First line", "Second line"] { tab.type(field, "") }
  papers = ["25 × 70 cm", "30 × 60 cm", "35 × 100 cm", "45 × 120 cm", "69 × 138 cm"]
  expect papers.map(paper => tallest_on(tab, paper)) == [107, 136, 164, 221, 357]
}

test "with no main word, a paper hangs the way that gives the larger couplet" with test_tabs {
  tab = open_tab("/")
  tab.type("Main word", "")
  tab.type("Dedication", "Thân tặng gia đình anh Nguyễn Văn Thành")
  expect sizes_listed(tab).get("30 × 40 cm") == "10–17 mm"
}

test "a paper is turned sideways for a larger word, though it would be fuller upright"
    with test_tabs {
  tab = open_tab("/")
  for field in ["First line", "Second line", "Dedication"] { tab.type(field, "") }
  papers = ["100 × 35 cm", "35 × 100 cm", "30 × 60 cm", "60 × 40 cm"]
  expect papers.map(paper => tallest_on(tab, paper)) == [134, 0, 103, 168]
  expect captions(tab) == ["40 × 40 cm · word 147 mm"]
}

test "a paper whose word is the same size both ways hangs the fuller way" with test_tabs {
  set_time_limit(120s)
  tab = open_tab("/")
  tab.click("Layout")
  tab.click("Between")
  expect tallest_on(tab, "60 × 40 cm") == 89 and fill_on(tab, "60 × 40 cm") == "68%"
  tab.click("Upright")
  expect tallest_on(tab, "40 × 60 cm") == 89 and fill_on(tab, "40 × 60 cm") == "63%"

  tab.click("Either way")
  turn(tab, "Couplet", "Across")
  expect tallest_on(tab, "45 × 120 cm") == 114 and fill_on(tab, "45 × 120 cm") == "40%"
  tab.click("Sideways")
  expect tallest_on(tab, "120 × 45 cm") == 114 and fill_on(tab, "120 × 45 cm") == "32%"
}

test "the sample's papers are upright, and its headpiece's are sideways" with test_tabs {
  tab = open_tab("/")
  either_way = sizes_listed(tab)
  expect either_way.size == 9 and either_way.get("30 × 60 cm") == "10–103 mm"
  expect paper_shown(tab) == "300 by 600"
  tab.click("Upright")
  expect sizes_listed(tab) == either_way

  tab.click("Either way")
  tab.click("Layout")
  tab.click("Pair of strips")
  papers = ["30 × 20 cm", "60 × 40 cm", "138 × 69 cm"]
  expect papers.map(paper => tallest_on(tab, paper, purpose: "headpiece")) == [88, 233, 483]
}
