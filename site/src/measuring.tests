import ./alphabet { glyphs }

test "a tone mark is stacked above a circumflex, and is measured with its syllable" {
  [letter, hat, tone] = signs("Ấ") else panic("it has three signs")
  expect letter.bounds().top < hat.bounds().bottom and hat.bounds().top <= tone.bounds().bottom
  expect measure("Ấ").rise == tone.bounds().top and measure("ọ").drop > measure("o").drop + 15
}

// Reads the numbers back out of the path that's drawn.
fn is_inside(sign: Sign, syllable: Syllable) -> Bool {
  :brushed(char) = sign.form else return false
  numbers = glyphs[char].path.split_in(ascii_set("MQZ ")).filter_map(number => number.to_float())
  numbers.chunks(2).all(point => {
    (x, y) = (point[0] + F64(sign.x), F64(sign.y) - point[1])
    0.0 <= x <= F64(syllable.width) and -F64(syllable.drop) <= y <= F64(syllable.rise)
  })
}

test "each Vietnamese letter is brushed with all its marks, inside the measured box" {
  for letter in "aăâbcdđeêghiklmnoôơpqrstuưvxy".chars {
    for tone in ["", "\u{300}", "\u{301}", "\u{303}", "\u{309}", "\u{323}"] {
      for text in [unicode.nfc("{letter}{tone}"), unicode.upper("{letter}{tone}")] {
        expect signs(text).size == unicode.nfd(text).char_count()
        expect signs(text) == signs(unicode.nfd(text))
        expect signs(text).all(sign => is_inside(sign, measure(text)))
      }
    }
  }
}

test "any text can be measured, and keeps its words" (text: Text) {
  expect measure_line(text).map(syllable => syllable.text) == syllables.split(text)
}
