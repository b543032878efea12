// These tests read back which papers are listed, and with what letters, when a dedication's lines
// have to be longer than usual.
import test_tabs { css, open_tab }
import ./driving { open_with_phrase, set_size, turn }
import ./reading { measured, paper_shown, sizes_listed, tallest_on }

with test_tabs

test "a paper is listed if a downward dedication fits it in one column" {
  tab = open_with_phrase("Đức", "Kính tặng cha mẹ nhân dịp xuân Đinh Mùi")
  turn(tab, "Dedication", "Downward")
  expect tallest_on(tab, "25 × 70 cm") >= 59
  set_size(tab, "Smallest size", "11")
  expect tallest_on(tab, "25 × 70 cm") >= 59
}

test "a paper is listed if a poem's lines fit it unbroken" {
  poem = [
    "Công cha như núi Thái Sơn",
    "Nghĩa mẹ như nước trong nguồn chảy ra",
    "Một lòng thờ mẹ kính cha",
    "Cho tròn chữ hiếu mới là đạo con",
  ]

  tab = open_tab("/")
  tab.type("Main word", "Hiếu")
  tab.type("Dedication", poem.join("\n"))
  expect tallest_on(tab, "40 × 40 cm") >= 50
  tab.click("40 × 40 cm")
  rows = measured(tab)
  starts = List.filled_by(28, i => 15 + i).filter(i => rows[i].baseline != rows[i - 1].baseline)
  expect starts.map(i => rows[i].name) == ["Công", "Nghĩa", "Một", "Cho"]
}

const wishes = "Kính tặng ông bà nội nhân dịp mừng thọ tám mươi tuổi chúc ông bà luôn mạnh khỏe"

test "her largest size doesn't take a paper away from strips with a long dedication" {
  set_time_limit(120s)
  tab = open_with_phrase("Thọ", "{wishes} sống lâu vui")
  tab.click("Pair of strips")
  set_size(tab, "Largest size", "30")
  for paper in ["30 × 40 cm", "30 × 60 cm"] {
    expect sizes_listed(tab, purpose: "strips").get(paper) == "10–30 mm"
  }
}

test "a paper is turned sideways for a dedication that fits it in long lines" {
  set_time_limit(120s)
  tab = open_tab("/")
  tab.type("Main word", "Thọ")
  tab.type("Dedication", "{wishes} vui vầy cùng con")
  tab.click("Layout")
  tab.click("Beside")
  turn(tab, "Couplet", "Across")
  expect tallest_on(tab, "70 × 25 cm") >= 57
}

test "a wider paper's letters are no smaller" {
  tab = open_with_phrase("Nhẫn", "Kính tặng ông bà nội nhân dịp mừng thọ tám")
  tab.click("Beside")
  tab.click("Sideways")
  expect 59 <= tallest_on(tab, "40 × 30 cm") <= tallest_on(tab, "60 × 30 cm")
}

test "a word comes down to just her largest size, though its dedication would wrap again there" {
  tab = open_with_phrase("Phúc", "Kính tặng ông bà Xuân Đinh Mùi")
  tab.click("Beside")
  turn(tab, "Dedication", "Downward")
  expect tallest_on(tab, "40 × 40 cm") >= 65
  set_size(tab, "Largest size", "60")
  expect tallest_on(tab, "40 × 40 cm") == 60
}

test "the sample's lines need no lengthening" {
  tab = open_tab("/")
  expect sizes_listed(tab).keys().map(paper => (paper, tallest_on(tab, paper))) == [
    ("30 × 40 cm", 59), ("40 × 40 cm", 59), ("25 × 70 cm", 82), ("30 × 60 cm", 103),
    ("40 × 60 cm", 109), ("35 × 100 cm", 125), ("50 × 70 cm", 129), ("45 × 120 cm", 168),
    ("69 × 138 cm", 272),
  ]
  expect paper_shown(tab) == "300 by 600"
  expect tab.texts(css(".too-small")) == ["Too small: 20 × 30 cm."]
}
