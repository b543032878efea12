import test_tabs { css, open_tab }
import ./reading { drawn }

with test_tabs

test "the scroll shows what's typed, a syllable at a time" {
  tab = open_tab("/")
  tab.type("Main word", "Bình An")
  tab.type("First line", "Tân niên,hạnh phúc")
  tab.type("Second line", "  Xuân   nhật ")
  tab.type("Dedication", "Tặng mẹ\n\n2027")
  expect drawn(tab) == "Bình | An | Tân | niên, | hạnh | phúc | Xuân | nhật | Tặng | mẹ | 2027"
}
