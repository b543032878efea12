import ./alphabet { glyphs }
import ./brush { middle, signs }

data Spot { x: F64, y: F64 }

// Points along the curves that are drawn for a sign, close enough together to stand for its edge.
fn edge_of(sign: Sign) -> List<Spot> {
  :brushed(char) = sign.form else panic("it's in the alphabet")
  var spots = List<Spot>()
  for stroke in glyphs[char].path.split('Z') {
    n = stroke.split_in(ascii_set("MQ ")).filter_map(number => number.to_float())
    for at in 0..n.size - 5 by 4 {
      for t in [0.0, 0.25, 0.5, 0.75] {
        (a, b, c) = ((1.0 - t) * (1.0 - t), 2.0 * t * (1.0 - t), t * t)
        spots.push(Spot {
          x: F64(sign.x) + a * n[at] + b * n[at + 2] + c * n[at + 4],
          y: F64(sign.y) - a * n[at + 1] - b * n[at + 3] - c * n[at + 5],
        })
      }
    }
  }

  spots
}

// Strokes that cross have edges that cross, so they have spots within 3 of each other too.
fn has_paper_between(one: Sign, other: Sign) -> Bool {
  (a, b) = (one.bounds(), other.bounds())
  if max(a.left - b.right, b.left - a.right) >= 3 or max(a.bottom - b.top, b.bottom - a.top) >= 3 {
    return true
  }

  theirs = edge_of(other)
  edge_of(one)
    .all(p => theirs.all(q => (p.x - q.x) * (p.x - q.x) + (p.y - q.y) * (p.y - q.y) >= 9.0))
}

test "the graves of đình and Vì are over the i, with bare paper between them and the đ or the V" {
  [consonant, vowel, grave, ..] = signs(each("đình", "Vì")) else panic("it has three signs")
  expect has_paper_between(consonant, grave)
  expect vowel.bounds().left < middle(grave) < vowel.bounds().right
}

// These are written out again, so that a slip in accents.stet can't hide here too.
const tones = "\u{300}\u{301}\u{303}\u{309}\u{323}"

fn vowels_with_tones() -> List<Text> {
  "aăâeêioôơuưyAĂÂEÊIOÔƠUƯY".char_list()
    .flat_map(vowel => tones.char_list().map(tone => "{vowel}{tone}"))
}

// Each letter has its marks where it would have them alone, and its tone touches no other letter.
fn has_clear_tones(letters: [Text]) -> Bool {
  all = signs(letters.join(""))
  var start = 0
  for letter in letters {
    alone = signs(letter)
    (own, others) = (all[start..start + alone.size], all[..start] + all[start + alone.size..])
    for i, sign in own {
      if sign != (Sign { ..alone[i], x: alone[i].x + own[0].x - alone[0].x }) { return false }
      is_toned = tones.char_list().any(tone => sign.form == :brushed(tone))
      if is_toned and not others.all(other => has_paper_between(sign, other)) { return false }
    }

    start += alone.size
  }

  true
}

fn neighbours() -> List<Text> {
  plain = glyphs.keys().filter(char => char is not '\u{300}'..='\u{36f}').map(char => "{char}")
  plain + "ăâêôơưĂÂÊÔƠƯ".char_list().map(char => "{char}") + vowels_with_tones()
}

test "no tone mark touches the letter before or after it, whichever they are" {
  set_time_limit(5m)
  var touching = List<Text>()
  for vowel in vowels_with_tones() {
    for other in neighbours() {
      for pair in [[other, vowel], [vowel, other]] {
        if not has_clear_tones(pair) { touching.push(pair.join("")) }
      }
    }
  }

  expect (touching.size, touching[..min(touching.size, 12)].join(" ")) == (0, "")
}

test "nor does one touch a letter that's further off" (picks: List<u16>) {
  set_time_limit(5m)
  letters = neighbours()
  expect has_clear_tones(picks[..min(picks.size, 8)].map(it => letters[it % letters.size]))
}

test "a letter only moves if a tone mark needs the room" {
  expect signs("đi")[1].x - signs("đi")[0].x == glyphs['đ'].advance
  expect signs("Tá")[1].x - signs("Tá")[0].x == glyphs['T'].advance
  expect signs("福ì")[2].bounds().left > signs("福ì")[0].bounds().right
}

// A sign that's within reach may follow one that isn't, as an accent follows its letter.
test "no letter is so wide that a sign beyond the farthest reach could touch" {
  bounds = glyphs.values().map(glyph => glyph.bounds)
  (left, right) = (bounds.map(it => it.left).min() else 0, bounds.map(it => it.right).max() else 0)
  expect 2 * right - left + tone_clearance <= farthest_reach
}
