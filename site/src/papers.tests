import ./arrangement { Style }
import ./samples { drawn_case, plain, usual_margins }

fn offered(smallest: Size, hanging: Hanging) -> List<(Int, Int, Int)> {
  script = Script { word: plain("Phúc"), smallest }
  found = suggest(script, usual_margins, [Paper(200, 300), Paper(400, 400)], hanging)
  found.map(it => (it.layout.paper.width, it.layout.paper.height, it.fill))
}

expect offered(10, :either) == [(300, 200, 75), (400, 400, 65)]
expect offered(10, :upright) == [(200, 300, 40), (400, 400, 65)]

test Paper.cut_for {
  Extent { width: 301, height: 200 } => Paper(200, 310)
  Extent { width: 0, height: 3000 }  => Paper(50, 3000)
  Extent { width: 3001, height: 50 } => none
}

test "a paper is dropped as soon as the brush is too large for it" {
  expect offered(91, :either).size == 2 and offered(92, :either) == [(400, 400, 65)]
  expect offered(70, :upright).size == 2 and offered(71, :upright).size == 1
  expect offered(171, :either) == []
}

test "the best fit is the smallest paper that's nearly as full as any" {
  found = suggest(Script { word: plain("An"), smallest: 10 }, usual_margins, usual_stock, :either)
  var three = found[..3].reversed()
  (three[0].fill, three[1].fill, three[2].fill) = (95, 85, 84)
  expect best_fit(three) == Paper(300, 400) and best_fit([]) is none
}

fn hung(script: Script, paper: Paper) -> List<(Int, Int)> {
  suggest(script, usual_margins, [paper], :either).map(it => (it.layout.paper.width, it.fill))
}

// At 40 mm the word is 40 by 102. That would fill 15% of the paper sideways, and fills 13% upright.
test "a limit changes a paper's fill, but not the way that it hangs" {
  script = Script { word: plain("An An"), style: Style { word: :downward }, smallest: 10 }
  expect hung(script, Paper(200, 300)) == [(200, 58)]
  expect hung(Script { ..script, largest: 40 }, Paper(200, 300)) == [(200, 13)]
}

test "a paper that only holds a word without its emphasis is listed if her limit takes that away" {
  script = Script { word: plain("Nghiêng Nghiêng"), first: plain("an"), smallest: 10 }
  expect hung(script, Paper(200, 300)) == []
  expect hung(Script { ..script, largest: 33 }, Paper(200, 300)) == []
  expect hung(Script { ..script, largest: 32 }, Paper(200, 300)).map(it => it.0) == [300]
}

// With the usual lines, this takes 172 by 262 mm beside a word of 20, so it would only fit upright.
test "a paper isn't turned for a dedication that fits with longer lines the way it would have hung" {
  script = Script {
    word: plain("khang khang"),
    dedication: [plain("khang ".repeat(40))],
    smallest: 10,
  }

  expect hung(script, Paper(250, 330)).map(it => it.0) == [330]
  expect hung(Script { ..script, largest: 20 }, Paper(250, 330)).map(it => it.0) == [330]
}

fn hang(script: Script, paper: Paper, hanging: Hanging) -> Suggestion? {
  copy suggest(script, usual_margins, [paper], hanging).first()
}

fn tallest_and_fill(script: Script, paper: Paper, hanging: Hanging) -> (Int, Int)? {
  found = try hang(script, paper, hanging)
  (try found.letter_sizes().max(), found.fill)
}

// The margins leave 340 by 311 mm upright and 341 by 310 sideways, and the word is 340 by 204.
test "a paper with the same letters and the same fill both ways is upright" {
  (script, paper) = (Script { word: plain("Phúc"), smallest: 10 }, Paper(400, 401))
  expect tallest_and_fill(script, paper, each(Hanging.upright, Hanging.sideways)) == some((170, 65))
  expect hung(script, paper) == [(400, 65)]
}

// The margins leave 140 by 210 mm upright and 240 by 110 sideways, which is less to fill.
test "a paper that would be too small with no limit goes by its layouts with the limit" {
  script = Script { word: plain("Nghiêng Nghiêng"), first: plain("an"), smallest: 10, largest: 18 }
  paper = Paper(200, 300)
  expect hung(Script { ..script, largest: none }, paper) == []
  expect tallest_and_fill(script, paper, each(Hanging.upright, Hanging.sideways))?.0 == 18
  expect hung(script, paper).map(it => it.0) == [300]
}

// The owner's rule, from what Upright and Sideways list. It's none if neither lists the paper.
fn way_to_hang(script: Script, paper: Paper) -> Hanging? {
  (upright, sideways) = (hang(script, paper, :upright), hang(script, paper, :sideways))
  tall = upright else return sideways.map(_ => Hanging.sideways)
  wide = sideways else return :upright
  if script.largest is not none
      and way_to_hang(Script { ..script, largest: none }, paper) is some(way) {
    return way
  }

  lead = (wide.letter_sizes().max() else 0) - (tall.letter_sizes().max() else 0)
  if lead > 0 or (lead == 0 and wide.fill > tall.fill) { :sideways } else { :upright }
}

// One drawn paper seldom tells the rule from a wrong one, so each script tries several.
fn papers_around(drawn: Extent) -> List<Paper> {
  usual_stock[..6] + [Paper(drawn.width, drawn.height)]
}

test "Either way goes by the tallest letters, then by fill, and as it would with no limit" (
  seed: u64,
  style: Style,
) {
  set_time_limit(5m)
  (script, drawn) = drawn_case(seed, style)
  for paper in papers_around(drawn) {
    expected = if way_to_hang(script, paper) is some(way) { hang(script, paper, way) } else { none }
    expect hang(script, paper, :either) == expected
  }
}

test "with no limit, no syllable is smaller on Either way than on Upright or Sideways" (
  seed: u64,
  style: Style,
) {
  set_time_limit(5m)
  (given, drawn) = drawn_case(seed, style)
  script = Script { ..given, largest: none }
  for paper in papers_around(drawn) {
    sizes = hang(script, paper, :either)?.letter_sizes() else []
    for way in [Hanging.upright, Hanging.sideways] {
      fixed = hang(script, paper, way) else continue
      for i, size in fixed.letter_sizes() { expect sizes[i] >= size }
    }
  }
}
