import test_tabs { css }
import ./driving { open_with }
import ./reading { are_level, box_in }
import ./samples { hung_pair, plain }
import ./strip_fit { couplet, fitted, places }

// At 46 mm the line is 115 wide, and the name seal takes 20 + 17 on each side of it. The line is
// 119 long, and the asides reach 69 past its ends.
test "the first line of a dedication is under the opening seal, and the rest is over the others" {
  strips = fitted(couplet(["mẹ ơi", "ba"]))
  expect places(strips.first)
    == ["an 46 at 67,295", "khang 46 at 67,358", "mẹ 11 at 39,257", "ơi 11 at 39,273"]
  expect places(strips.second) == ["như 46 at 67,295", "ý 46 at 67,358", "ba 11 at 203,421"]
  expect strips.first.areas.opening == Area { x: 39, y: 226, width: 10, height: 20 }
  expect strips.second.areas.name == Area { x: 199, y: 446, width: 20, height: 20 }
  expect strips.second.areas.studio == Area { x: 203, y: 472, width: 12, height: 12 }
}

test "starting from the right, the asides change sides, and so do a dedication's columns" {
  strips = fitted(couplet(["mẹ", "ba", "cô"], is_from_right: true))
  expect strips.first.areas.opening.x > strips.first.areas.first.right()
  [ba, co] = strips.second.passages.dedication.cells else panic("it has two")
  expect co.area.right() < ba.area.x and ba.area.right() < strips.second.areas.second.x
}

test "the shorter line's empty positions are outlined, unless it has no syllables at all" {
  short = fitted(Script { ..couplet([]), first: plain("an") })
  expect short.first.vacancies == [short.second.cells()[1].area] and short.second.vacancies == []
  lone = fitted(Script { ..couplet([]), first: [] })
  expect lone.first.cells() == [] and lone.first.vacancies == [] and lone.second.cells().size == 2
}

test "unequal lines start level, and the empty positions are outlined and pointed out"
    with test_tabs {
  set_time_limit(120s)
  tab = open_with(hung_pair)
  tab.type("Second line", "Niên thịnh vượng phúc thọ")
  warning = "The first line has 7 syllables, and the second has 5."
  expect tab.has_text(css(".verdict"), warning) and are_level(tab, 5)
  tab.click("Guides")
  expect tab.count(css(".stage .vacancy rect")) == 2
  for i in 1..=2 {
    expect box_in(tab, "second_strip", ".vacancy :nth-child({i})").y
      == box_in(tab, "first_strip", ".cells :nth-child({5 + i})").y
  }

  tab.set_printing(true)
  expect tab.texts(css(".preview .alert")) == [warning]
  expect tab.count(css(".preview .scroll [data-piece=second_strip] .vacancy rect")) == 2
}
