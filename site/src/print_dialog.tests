import test_tabs { css, open_tab }

with test_tabs

test "the dialog names the paper, and says how to tape the sheets unless there are none" {
  tab = open_tab("/")
  tab.click("Print")
  expect tab.texts(css("dialog h2")) == ["Print for 30 × 60 cm"]
  expect tab.texts(css("dialog li")) == [
    "Print on A4 or Letter, one-sided and at 100%, and not to fit the page.",
    "Check the 100 mm bar on a sheet with a ruler.",
    "Trim the sheets at their dotted edges, overlap their crosses, and tape them.",
    "Lay the good paper on the heavy outline, or keep the guide beside it.",
  ]

  tab.click("Preview only")
  expect tab.count(css("dialog li")) == 0
}
