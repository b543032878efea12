import unicode

expect split("") == [] and split(" \t\u{a0}") == []
expect split("  Xuân  an\u{a0}khang ") == ["Xuân", "an", "khang"]
expect split("Việt-Nam,nghiêng") == ["Việt-", "Nam,", "nghiêng"]
expect split("福如東海。") == ["福", "如", "東", "海。"]
expect split("Tặng H'Hen 6.2.2027") == ["Tặng", "H'Hen", "6.2.2027"]

test "punctuation stays with a syllable, and takes no position" {
  expect split("an khang , thịnh vượng !") == ["an", "khang ,", "thịnh", "vượng !"]
  expect split("— Tết (Đinh Mùi) (") == ["— Tết", "(Đinh", "Mùi) ("]
  expect split(`chữ "Tâm" và “ Đức ”`) == ["chữ", `"Tâm"`, "và", "“ Đức ”"]
}

test "a tone mark that was typed after a space stays with its syllable" {
  expect split("Phu \u{301}c an") == ["Phu\u{301}c", "an"]
}

test "every vowel keeps every tone, in either case and however it's encoded" {
  for vowel in "aăâeêioôơuưy".chars {
    for tone in ["", "\u{300}", "\u{301}", "\u{303}", "\u{309}", "\u{323}"] {
      typed = "đ{vowel}{tone}ng"
      for form in [typed, unicode.nfc(typed), unicode.nfd(typed), unicode.upper(typed)] {
        expect split("{form} {form}") == [form, form]
      }
    }
  }
}

test "nothing but spaces is ever lost" (text: Text) {
  expect unicode.words(split(text).join("")).join("") == unicode.words(text).join("")
}

test "a loose accent from a dead key doesn't split its syllable" {
  expect split("Phu´c ta`i xua^n") == ["Phu´c", "ta`i", "xua^n"]
}

test "an invisible character in pasted text neither splits a syllable nor merges two" {
  expect split("kh\u{ad}ang \u{200b}an \u{200e}vui") == ["kh\u{ad}ang", "\u{200b}an", "\u{200e}vui"]
}

test "whatever else stands between two syllables, a space or punctuation still parts them" {
  expect split("an ❤\u{fe0f}khang") == ["an ❤\u{fe0f}", "khang"]
  expect split("an \u{fe0f}khang,\u{200b}vui") == ["an", "\u{fe0f}khang,\u{200b}", "vui"]
  expect split(`"Tâm"và,'Đức'`) == [`"Tâm"`, "và,'", "Đức'"]
  expect split(`福"如"`) == [`福"`, `如"`] and split("福\u{fe00}an") == ["福\u{fe00}", "an"]
}

test "punctuation only joins a number to another number" {
  expect split("Xuân,2027 -2028 #1") == ["Xuân,", "2027 -", "2028 #", "1"]
  expect split("6/2/2027, 10:30") == ["6/2/2027,", "10:30"]
}

test "a tone mark never goes to the next syllable, even after an invisible character" {
  expect split("Phu \u{200b}\u{301} an") == ["Phu \u{200b}\u{301}", "an"]
}

test "a byte order mark in pasted text doesn't become a space inside its syllable" {
  expect split("\u{feff}kh\u{feff}ang an") == ["kh\u{feff}ang", "an"]
}

test "a run of spaces inside a piece becomes one plain space" {
  expect split("an \t\u{a0}!  (  khang") == ["an !", "( khang"]
}

test "each of the common Hán characters is a syllable by itself" {
  for code in 0x4e00..=0x9fff { expect kind_of(Char(code)) == :han }
}

table Sample | text: Str {
  plain      | "an"
  composed   | "Nguyễn"
  decomposed | "thu\u{31b}\u{309}"
  dead_key   | "Phu´c"
  date       | "6.2.2027"
  han        | "福"
}

table Gap   | closing: Str | space: Str         | opening: Str {
  narrow    | ""           | " "                | ""
  wide      | ""           | "\t\u{a0}\u{3000}" | ""
  comma     | ","          | " "                | ""
  emoji     | " ❤\u{fe0f}" | ""                 | ""
  brackets  | ")"          | ""                 | "("
  quotes    | `"`          | " "                | `"`
  nested    | ""           | " "                | "( ‘"
  invisible | ""           | " "                | "\u{200b}"
}

test "a line that's built from known syllables is cut back into them" (
  first: Sample,
  rest: List<(Gap, Sample)>,
) {
  var typed = Text(first.text), expected: List<Text> = [first.text]
  for (gap, sample) in rest {
    typed.add("{gap.closing}{gap.space}{gap.opening}{sample.text}")
    expected[expected.size - 1].add(gap.closing)
    expected.push("{gap.opening}{sample.text}")
  }

  expect split(typed) == expected
}

// These are drawn as part of a word, or take no room at all.
fn may_join(char: Char) -> Bool {
  if unicode.is_default_ignorable(char) { return unicode.category(char) != :other_letter }
  if unicode.mark_category(char) is not none or "'’´`^~˜˘".char_list().has(char) { return true }
  (unicode.is_letter(char) or unicode.is_digit(char)) and unicode.script(char) != :han
}

test "every other character between two syllables parts them" {
  set_time_limit(120s)
  for code in 0..0x20000 {
    char = Char.of(code) else continue
    if not may_join(char) { expect split("an{char}khang").size >= 2 }
  }
}
