import test_tabs { css }
import ./driving { open_with }
import ./reading { box_in, box_of, is_left_of, is_over }
import ./samples { hung_pair }

with test_tabs

fn is_within_rounding(a: F64, b: F64) -> Bool { (a - b).abs() < 0.1 }

test "the pieces hang to one scale, with the headpiece above and between the strips" {
  set_time_limit(120s)
  tab = open_with(hung_pair)
  for picture in [".stage .scroll", ".stage .map", ".preview .scroll", ".preview .map"] {
    if picture == ".stage .map" { tab.click("Guides") }
    tab.set_printing(picture.starts_with(".preview"))
    [left, right, top] = tab.bounding_boxes(css("{picture} .paper")) else panic("it has three")
    expect is_left_of(left, top) and is_left_of(top, right) and is_over(top, left)
    expect is_within_rounding(left.y, right.y) and is_within_rounding(left.height, right.height)
    expect (top.height / left.height - 400.0 / 700.0).abs() < 0.01
  }
}

test "from the right, the strips change places, and their dedication and seals stay outermost" {
  set_time_limit(120s)
  var design = copy hung_pair
  design.style.is_from_right = true
  tab = open_with(design)
  expect is_left_of(box_in(tab, "second_strip", ".paper"), box_in(tab, "first_strip", ".paper"))
  for name in ["Opening seal", "Kính"] {
    expect is_left_of(box_of(tab, "first_strip", "khang"), box_of(tab, "first_strip", name))
  }

  for name in ["Name seal", "Mùi"] {
    expect is_left_of(box_of(tab, "second_strip", name), box_of(tab, "second_strip", "vượng"))
  }
}
