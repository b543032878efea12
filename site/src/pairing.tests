import test_tabs { css, open_tab }
import ./reading { drawn }

with test_tabs

test "matched lines are paired, with their oblique tones marked" {
  tab = open_tab("/")
  expect tab.texts(css(".verdict")) == ["Both lines have 7 syllables."]
  expect tab.texts(css(".pairs li:nth-child(3) span")) == ["khang", "vượng"]
  expect tab.texts(css(".pairs .oblique")) == ["thịnh", "vượng", "đức", "phúc", "thọ", "ý"]
  expect tab.count(css(".unanswered")) == 0 and tab.count(css(".vacancy rect")) == 0
}

test "unequal lines are pointed out, and no word is changed" {
  tab = open_tab("/")
  tab.type("Dedication", "")
  tab.type("First line", "an  khang ,")
  tab.type("Second line", "vạn sự như ý")
  expect tab.texts(css(".verdict"))
    == ["The first line has 2 syllables, and the second has 4. The words stay as written."]
  expect tab.texts(css(".unanswered span")) == ["?", "như", "?", "ý"]
  expect tab.value("First line") == "an  khang ," and tab.count(css(".stage .vacancy rect")) == 2
  expect drawn(tab) == "Phúc | an | khang , | vạn | sự | như | ý"
}

test "a missing space or an emoji doesn't make matched lines seem unequal" {
  tab = open_tab("/")
  tab.type("First line", "an ❤\u{fe0f}khang \"như\"ý")
  tab.type("Second line", "phúc thọ vô biên")
  expect tab.texts(css(".verdict")) == ["Both lines have 4 syllables."]
}

test "a single line is pointed out too, and an empty couplet isn't" {
  tab = open_tab("/")
  tab.type("Second line", "")
  expect tab.has_text(css(".verdict"), "has 7 syllables, and the second has 0.")
  expect tab.count(css(".vacancy rect")) == 0
  tab.type("First line", " ")
  expect tab.texts(css(".verdict")) == ["Write two lines to see their syllables paired."]
}

test "lines that seem reversed are swapped only when she asks" {
  tab = open_tab("/")
  tab.type("First line", "vô biên")
  tab.type("Second line", "như ý")
  expect tab.value("First line") == "vô biên"
  tab.click("Swap the lines")
  expect tab.value("First line") == "như ý" and tab.value("Second line") == "vô biên"
  expect not tab.is_visible("Swap the lines")
}

test "a pasted blank or a keycap doesn't make unequal lines seem matched" {
  tab = open_tab("/")
  tab.type("Second line", "vạn sự")
  for typed in ["an\u{3164}khang vui", "an #\u{fe0f}\u{20e3}khang vui", "an \u{34f}khang vui"] {
    tab.type("First line", typed)
    expect tab.has_text(css(".verdict"), "has 3 syllables, and the second has 2.")
  }
}
