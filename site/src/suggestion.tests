import ./papers { usual_stock }
import ./samples { plain, usual_margins }

fn offered(smallest: Size, hanging: Hanging) -> List<(Int, Int, Int)> {
  script = Script { word: plain("Phúc"), smallest }
  found = suggest(script, usual_margins, [Paper(200, 300), Paper(400, 400)], hanging)
  found.map(it => (it.hung().width, it.hung().height, it.fill))
}

expect offered(10, :either) == [(300, 200, 75), (400, 400, 65)]
expect offered(10, :upright) == [(200, 300, 40), (400, 400, 65)]

test "a paper is dropped as soon as the brush is too large for it" {
  expect offered(91, :either).size == 2 and offered(92, :either) == [(400, 400, 65)]
  expect offered(70, :upright).size == 2 and offered(71, :upright).size == 1
  expect offered(171, :either) == []
}

test "the best fit is the smallest paper that's nearly as full as any" {
  found = suggest(Script { word: plain("An"), smallest: 10 }, usual_margins, usual_stock, :either)
  var three = found[..3].reversed()
  (three[0].fill, three[1].fill, three[2].fill) = (95, 85, 84)
  expect best_fit(three) == Paper(300, 400) and best_fit([]) is none
}
