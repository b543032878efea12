import test_tabs { css, open_tab }
import ./couplet
import ./reading { drawn }
import ./syllables { split }

test "each couplet in the book is matched, and in the customary order" (phrase: Phrase) {
  (first, second) = (split(phrase.first), split(phrase.second))
  expect first.size == second.size and not couplet.seems_reversed(first, second)
}

test "a word from the book brings its couplet, keeps the dedication, and can be undone"
    with test_tabs {
  tab = open_tab("/")
  tab.type("Dedication", "Tặng con")
  tab.click("Browse New Year words")
  tab.click("Học: Learning")
  expect drawn(tab) == "Học | Tiên | học | lễ | Hậu | học | văn | Tặng | con"
  expect tab.count(css("dialog")) == 0
  tab.click("Undo")
  expect drawn(tab).starts_with("Phúc | Xuân") and tab.value("Dedication") == "Tặng con"
}
