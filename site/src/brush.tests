import unicode

fn forms(syllable: Str) -> List<Form> { signs(syllable).map(sign => sign.form) }

expect forms("ệ") == [:brushed('e'), :brushed('\u{323}'), :brushed('\u{302}')]
expect forms("福ç") == [:typeset("福", :wide), :typeset("ç", :narrow)]

test "an i loses its dot only to a mark that goes above it" {
  expect forms("í")[0] == :brushed('ı') and forms("ị")[0] == :brushed('i')
}

test "a tone mark is stacked above a circumflex, and is measured with its syllable" {
  [letter, hat, tone] = signs("Ấ") else panic("it has three signs")
  expect letter.bounds().top < hat.bounds().bottom and hat.bounds().top <= tone.bounds().bottom
  expect measure("Ấ").rise == tone.bounds().top and measure("ọ").drop > measure("o").drop + 15
}

// Reads the numbers back out of the path that's drawn.
fn is_inside(sign: Sign, syllable: Syllable) -> Bool {
  :brushed(char) = sign.form else return false
  numbers = glyphs[char].path.split_in(ascii_set("MQZ ")).filter_map(number => number.to_float())
  numbers.chunks(2).all(point => {
    (x, y) = (point[0] + F64(sign.x), F64(sign.y) - point[1])
    0.0 <= x <= F64(syllable.width) and -F64(syllable.drop) <= y <= F64(syllable.rise)
  })
}

test "each Vietnamese letter is brushed with all its marks, inside the measured box" {
  for letter in "aăâbcdđeêghiklmnoôơpqrstuưvxy".chars {
    for tone in ["", "\u{300}", "\u{301}", "\u{303}", "\u{309}", "\u{323}"] {
      for text in [unicode.nfc("{letter}{tone}"), unicode.upper("{letter}{tone}")] {
        expect signs(text).size == unicode.nfd(text).char_count()
        expect signs(text) == signs(unicode.nfd(text))
        expect signs(text).all(sign => is_inside(sign, measure(text)))
      }
    }
  }
}

test "any text can be measured, and keeps its words" (text: Text) {
  expect measure_line(text).map(syllable => syllable.text) == syllables.split(text)
}

// The proofs take these bounds as given, so this tries the whole alphabet.
test "every glyph's outline is inside its bounds, and reaches each side of them" {
  for _, glyph in glyphs {
    numbers = glyph.path.split_in(ascii_set("MQZ ")).filter_map(number => number.to_float())
    points = numbers.chunks(2).list()
    bounds = glyph.bounds
    clearances = [
      points.map(point => point[0] - F64(bounds.left)),
      points.map(point => F64(bounds.right) - point[0]),
      points.map(point => F64(bounds.top) + point[1]),
      points.map(point => -point[1] - F64(bounds.bottom)),
    ]

    for side in clearances {
      expect side.all(it => it >= 0.0) and side.any(it => it <= 1.0)
    }
  }
}

fn middle(sign: Sign) -> Int { (sign.bounds().left + sign.bounds().right) / 2 }

test "each tone mark is above or below its own vowel, between the letters on either side" {
  for vowel in "aăâeêioôơuưyAĂÂEÊIOÔƠUƯY".chars {
    for tone in "\u{300}\u{301}\u{303}\u{309}\u{323}".chars {
      all = signs("n{vowel}{tone}n")
      mark = all.first_where(sign => sign.form == :brushed(tone)) else panic("it's drawn")
      letter = all[1].bounds()
      expect mark.bounds().left < letter.right and letter.left < mark.bounds().right
      expect middle(all[0]) < middle(mark) < middle(all[all.size - 1])
      expect if tone == dot_below { mark.bounds().top < 0 } else { mark.bounds().top > letter.top }
    }
  }
}

test "a tone mark is drawn on its vowel, though pasted text has an invisible character between" {
  expect signs("Phu\u{200b}\u{301}c") == signs("Phúc")
}

test "nothing that can't be seen moves an accent, alone or with spaces, from typing to drawing" {
  unseen = List
    .filled_by(0xe1000, code => code)
    .filter_map(code => Char.of(code))
    .filter(char => char.is_space() or unicode.is_default_ignorable(char))
  expected = [signs("Ưỡn"), signs("ỵ")]
  for char in unseen {
    for gap in ["{char}", " {char}", "{char} {char}"] {
      line = measure_line("U{gap}\u{31b}o{gap}\u{31b}{gap}\u{303}n y{gap}\u{323}")
      expect line.map(syllable => signs(syllable.text)) == expected
    }
  }
}

data Spot { x: F64, y: F64 }

// Points along the curves that are drawn for a sign, close enough together to stand for its edge.
fn edge_of(sign: Sign) -> List<Spot> {
  :brushed(char) = sign.form else panic("it's in the alphabet")
  var spots = List<Spot>()
  for stroke in glyphs[char].path.split('Z') {
    n = stroke.split_in(ascii_set("MQ ")).filter_map(number => number.to_float())
    for at in 0..n.size - 5 by 4 {
      for t in [0.0, 0.25, 0.5, 0.75] {
        (a, b, c) = ((1.0 - t) * (1.0 - t), 2.0 * t * (1.0 - t), t * t)
        spots.push(Spot {
          x: F64(sign.x) + a * n[at] + b * n[at + 2] + c * n[at + 4],
          y: F64(sign.y) - a * n[at + 1] - b * n[at + 3] - c * n[at + 5],
        })
      }
    }
  }

  spots
}

// Strokes that cross have edges that cross, so they have spots within 3 of each other too.
fn has_paper_between(one: Sign, other: Sign) -> Bool {
  (a, b) = (one.bounds(), other.bounds())
  if max(a.left - b.right, b.left - a.right) >= 3 or max(a.bottom - b.top, b.bottom - a.top) >= 3 {
    return true
  }

  theirs = edge_of(other)
  edge_of(one)
    .all(p => theirs.all(q => (p.x - q.x) * (p.x - q.x) + (p.y - q.y) * (p.y - q.y) >= 9.0))
}

test "the graves of đình and Vì are over the i, with bare paper between them and the đ or the V" {
  [consonant, vowel, grave, ..] = signs(each("đình", "Vì")) else panic("it has three signs")
  expect has_paper_between(consonant, grave)
  expect vowel.bounds().left < middle(grave) < vowel.bounds().right
}

const tones = "\u{300}\u{301}\u{303}\u{309}\u{323}"

fn vowels_with_tones() -> List<Text> {
  "aăâeêioôơuưyAĂÂEÊIOÔƠUƯY".char_list()
    .flat_map(vowel => tones.char_list().map(tone => "{vowel}{tone}"))
}

// Each letter has its marks where it would have them alone, and its tone touches no other letter.
fn has_clear_tones(letters: [Text]) -> Bool {
  all = signs(letters.join(""))
  var start = 0
  for letter in letters {
    alone = signs(letter)
    (own, others) = (all[start..start + alone.size], all[..start] + all[start + alone.size..])
    for i, sign in own {
      if sign != (Sign { ..alone[i], x: alone[i].x + own[0].x - alone[0].x }) { return false }
      is_toned = tones.char_list().any(tone => sign.form == :brushed(tone))
      if is_toned and not others.all(other => has_paper_between(sign, other)) { return false }
    }

    start += alone.size
  }

  true
}

fn neighbours() -> List<Text> {
  plain = glyphs.keys().filter(char => not is_accent(char)).map(char => "{char}")
  plain + "ăâêôơưĂÂÊÔƠƯ".char_list().map(char => "{char}") + vowels_with_tones()
}

test "no tone mark touches the letter before or after it, whichever they are" {
  set_time_limit(5m)
  var touching = List<Text>()
  for vowel in vowels_with_tones() {
    for other in neighbours() {
      for pair in [[other, vowel], [vowel, other]] {
        if not has_clear_tones(pair) { touching.push(pair.join("")) }
      }
    }
  }

  expect (touching.size, touching[..min(touching.size, 12)].join(" ")) == (0, "")
}

test "nor does one touch a letter that's further off" (picks: List<u16>) {
  set_time_limit(5m)
  letters = neighbours()
  expect has_clear_tones(picks[..min(picks.size, 8)].map(it => letters[it % letters.size]))
}

test "a letter only moves if a tone mark needs the room" {
  expect signs("đi")[1].x - signs("đi")[0].x == glyphs['đ'].advance
  expect signs("Tá")[1].x - signs("Tá")[0].x == glyphs['T'].advance
  expect signs("福ì")[2].bounds().left > signs("福ì")[0].bounds().right
}
