import test_tabs { css, open_tab, role }
import ./design { Design }
import ./driving { load, open_with }
import ./reading { drawn }

with test_tabs

test "the scroll shows what's typed, a syllable at a time" {
  tab = open_tab("/")
  tab.type("Main word", "Bình An")
  tab.type("First line", "Tân niên,hạnh phúc")
  tab.type("Second line", "  Xuân   nhật ")
  tab.type("Dedication", "Tặng mẹ\n\n2027")
  expect drawn(tab) == "Bình | An | Tân | niên, | hạnh | phúc | Xuân | nhật | Tặng | mẹ | 2027"
}

test "every panel fits a phone, even with a very long syllable" {
  set_time_limit(120s)
  tab = open_tab("/")
  tab.resize(360, 740)
  tab.type("First line", "nghiêng".repeat(9))
  for step in ["Words", "Layout", "My stall", "Guides", "Measurements"] {
    tab.click(role(:tab, step))
    expect not tab.overflows_horizontally(css("html"))
  }

  expect tab.bounding_box(css(".bar")).height < 70.0
}

test "a pair of strips fits a phone, and so does what's said when they have no paper" {
  set_time_limit(120s)
  tab = open_with(Design { format: :strips })
  tab.resize(360, 740)
  for step in ["Layout", "Guides", "Measurements", "My stall"] {
    tab.click(role(:tab, step))
    expect not tab.overflows_horizontally(css("html"))
  }

  load(tab, Design { format: :strips, stock: [] })
  cut = tab.bounding_boxes(css(".apology button"))[1]
  expect cut.y + cut.height < tab.bounding_box(css(".controls")).y
}

test "nothing that a hurried person presses makes the page panic" {
  set_time_limit(120s)
  open_tab("/").run_random_steps(80)
}

test "nor does anything that's pressed on a pair of strips" {
  set_time_limit(120s)
  open_with(Design { format: :strips }).run_random_steps(80)
}
