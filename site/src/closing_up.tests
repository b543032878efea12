import ./brush { signs }
import ./measuring { measure_line }

test "a tone mark is drawn on its vowel, though pasted text has an invisible character between" {
  expect signs("Phu\u{200b}\u{301}c") == signs("Phúc")
}

test "nothing that can't be seen moves an accent, alone or with spaces, from typing to drawing" {
  unseen = List
    .filled_by(0xe1000, code => code)
    .filter_map(code => Char.of(code))
    .filter(char => char.is_space() or unicode.is_default_ignorable(char))
  expected = [signs("Ưỡn"), signs("ỵ")]
  for char in unseen {
    for gap in ["{char}", " {char}", "{char} {char}"] {
      line = measure_line("U{gap}\u{31b}o{gap}\u{31b}{gap}\u{303}n y{gap}\u{323}")
      expect line.map(syllable => signs(syllable.text)) == expected
    }
  }
}
