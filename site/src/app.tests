import test_tabs { css, open_tab, role }
import ./design { Design }
import ./driving { load, open_with }
import ./reading { captions, drawn, fill_on, papers_listed, sizes_listed }

with test_tabs

test "the scroll shows what's typed, a syllable at a time" {
  tab = open_tab("/")
  tab.type("Main word", "Bình An")
  tab.type("First line", "Tân niên,hạnh phúc")
  tab.type("Second line", "  Xuân   nhật ")
  tab.type("Dedication", "Tặng mẹ\n\n2027")
  expect drawn(tab) == "Bình | An | Tân | niên, | hạnh | phúc | Xuân | nhật | Tặng | mẹ | 2027"
}

test "the example in README.md goes as it says, from the words to the printed pages" {
  set_time_limit(120s)
  tab = open_tab("/")
  tab.click("Next visitor")
  tab.type("Main word", "Thọ")
  tab.type("First line", "Phúc như Đông Hải")
  tab.type("Second line", "Thọ tỷ Nam Sơn")
  tab.type("Dedication", "Kính tặng ông bà")
  expect tab.is_visible("Both lines have 4 syllables.")

  expect papers_listed(tab).size == 9 and tab.is_visible("Too small: 20 × 30 cm.")
  expect sizes_listed(tab)["30 × 60 cm"] == "14–136 mm" and fill_on(tab, "30 × 60 cm") == "97%"
  expect captions(tab) == ["30 × 60 cm · word 136 mm · couplet 27 mm · dedication 14 mm"]

  tab.click("Print")
  tab.click("Print 7 pages")
  tab.set_printing(true)
  expect tab.count(css(".preview")) == 1
  expect tab.texts(css(".sheet strong")) == ["A1", "B1", "A2", "B2", "A3", "B3"]
}

test "every panel fits a phone, even with a very long syllable" {
  set_time_limit(120s)
  tab = open_tab("/")
  tab.resize(360, 740)
  tab.type("First line", "nghiêng".repeat(9))
  for step in ["Words", "Layout", "My stall", "Guides", "Measurements"] {
    tab.click(role(:tab, step))
    expect not tab.overflows_horizontally(css("html"))
  }

  expect tab.bounding_box(css(".bar")).height < 70.0
}

test "a pair of strips fits a phone, and so does what's said when they have no paper" {
  set_time_limit(120s)
  tab = open_with(Design { format: :strips })
  tab.resize(360, 740)
  for step in ["Layout", "Guides", "Measurements", "My stall"] {
    tab.click(role(:tab, step))
    expect not tab.overflows_horizontally(css("html"))
  }

  load(tab, Design { format: :strips, stock: [] })
  cut = tab.bounding_boxes(css(".apology button"))[1]
  expect cut.y + cut.height < tab.bounding_box(css(".controls")).y
}

test "nothing that a hurried person presses makes the page panic" {
  set_time_limit(120s)
  open_tab("/").run_random_steps(80)
}

test "nor does anything that's pressed on a pair of strips" {
  set_time_limit(120s)
  open_with(Design { format: :strips }).run_random_steps(80)
}
