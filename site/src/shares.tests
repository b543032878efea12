import test_tabs { css }
import ./driving { open_with }
import ./reading { are_level, box_of, drawn, is_left_of, is_over, piece_shown }
import ./samples { hung_pair }
import ./strip_fit { couplet, fitted }

test "a dedication's only line goes on the second strip" {
  strips = fitted(couplet(["mẹ ơi"]))
  expect strips.first.cells().size == 2 and strips.second.cells().size == 4
}

test "each strip has its line, with its share of the dedication and seals on the outer side"
    with test_tabs {
  set_time_limit(120s)
  tab = open_with(hung_pair)
  expect drawn(tab, picture: piece_shown("first_strip"))
    == "Xuân | an | khang | đức | tài | như | ý | Kính | tặng | ông | bà"
  expect drawn(tab, picture: piece_shown("second_strip"))
    == "Niên | thịnh | vượng | phúc | thọ | vô | biên | Xuân | Đinh | Mùi"
  expect drawn(tab, picture: piece_shown("headpiece")) == "Phúc"
    and tab.count(css(".stage .seal")) == 2
  (opening, name) =
    (box_of(tab, "first_strip", "Opening seal"), box_of(tab, "second_strip", "Name seal"))
  expect is_over(opening, box_of(tab, "first_strip", "Kính"))
    and is_over(box_of(tab, "second_strip", "Mùi"), name)
  for part in [opening, box_of(tab, "first_strip", "Kính")] {
    expect is_left_of(part, box_of(tab, "first_strip", "khang"))
  }

  for part in [name, box_of(tab, "second_strip", "Mùi")] {
    expect is_left_of(box_of(tab, "second_strip", "vượng"), part)
  }
}

test "on the page too, a lone line of dedication is on the second strip, among any blank ones"
    with test_tabs {
  set_time_limit(120s)
  var design = copy hung_pair
  design.style.is_from_right = true
  tab = open_with(design)
  tab.type("Dedication", "\nXuân Đinh Mùi\n ")
  expect drawn(tab, picture: piece_shown("first_strip"))
    == "Xuân | an | khang | đức | tài | như | ý"
  expect drawn(tab, picture: piece_shown("second_strip")).ends_with("biên | Xuân | Đinh | Mùi")
    and are_level(tab, 7)
}
