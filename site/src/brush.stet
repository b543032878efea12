// Builds a syllable from the alphabet's letters and accents. Lengths are in hundredths of a
// capital's height.
import unicode
import ./accents { dot_below, horn, is_above }
import ./alphabet { glyphs }
import ./clearance { room_for_tones }
import ./closing_up { closed_up }
import ./sign { Sign, face_for }
import ./stroke { slant }

const space_width = 28

// A letter whose ink rises above this is a tall one, as capitals are.
const short_letter_top = 70

// Where accents go on a letter, before it's slanted. Its middle is `middle_percent` of the way
// along it, and accents are stacked over that from the height `above`. A dot below is `dot_back` to
// the left of the middle. A horn is `horn_back` from the letter's end, at the height `horn_up`.
table Anchors | middle_percent: Int | above: Int | dot_back: Int | horn_back: Int | horn_up: Int {
  short       | 46                  | 61         | 3             | 14             | 47
  tall        | 54                  | 111        | 6             | 19             | 94
}

fn attached(accent: Char, x: Int, y: Int) -> Sign {
  Sign { form: :brushed(accent), x: x + (F64(y) * slant).to_int_clamped(0, 999), y }
}

// An i is the same letter when it has given up its dot for an accent.
spec fn dotted(chars: [Char]) -> [Char] {
  chars.map(char => if char == 'ı' { 'i' } else { char })
}

// A grapheme's letter, and then each of its accents.
spec fn parts_of(grapheme: Str) -> [Char] {
  if grapheme == " " { return [] }
  dotted(unicode.nfd(grapheme).char_list().filter(char => not unicode.is_default_ignorable(char)))
}

spec fn parts_drawn(sign: Sign) -> [Char] {
  match sign.form {
    :brushed(char) => dotted([char])
    :typeset(text, _) => parts_of(text)
  }
}

// Returns a letter that starts at `x` with all its accents, and where the next letter starts.
fn brush_letter(letter: Char, accents: [Char], x: Int) -> (List<Sign>, Int) {
  claim result.0.flat_map(parts_drawn) == dotted([letter] + accents)

  base = if letter == 'i' and accents.any(is_above) { 'ı' } else { letter }
  var signs: List<Sign> = [Sign { form: :brushed(base), x }]
  var end = x + glyphs[base].advance
  anchors = if glyphs[base].bounds.top > short_letter_top { Anchors.tall } else { Anchors.short }
  middle = x + glyphs[base].advance * anchors.middle_percent / 100
  var above = anchors.above
  for at, accent in accents {
    invariant signs.flat_map(parts_drawn) == dotted([letter] + accents[..at])

    if accent == horn {
      signs.push(attached(accent, end - anchors.horn_back, anchors.horn_up))
      end += glyphs[accent].advance
    } else if accent == dot_below {
      // The tail of a y is where its dot would go.
      signs.push(attached(accent, if letter == 'y' { end } else { middle - anchors.dot_back }, 0))
    } else {
      signs.push(attached(accent, middle, above))
      above += glyphs[accent].advance
    }
  }

  (signs, end)
}

fn typeset_letter(grapheme: Str, x: Int) -> (List<Sign>, Int) {
  face = face_for(grapheme)
  ([Sign { form: :typeset(grapheme, face), x }], x + face.width)
}

fn shifted(all: [Sign], right: Int) -> List<Sign> {
  claim result.flat_map(parts_drawn) == all.flat_map(parts_drawn)

  moved = all.map(sign => Sign { ..sign, x: sign.x + right })
  proof flat_map_same(moved, it => parts_drawn(it), all, it => parts_drawn(it))
  moved
}

fn flush_left(all: [Sign]) -> List<Sign> {
  claim result.flat_map(parts_drawn) == all.flat_map(parts_drawn)
  claim every sign in result { 0 <= sign.x + sign.form.bounds().left }

  shifted(all, -(all.map(sign => sign.bounds().left).min() else 0))
}

fn graphemes_of(syllable: Str) -> List<Str> { unicode.graphemes(syllable).list() }

// The signs of a syllable, with the left edge of their ink at 0.
pub fn signs(syllable: Str) -> List<Sign> {
  // No letter or tone mark is left out, added or changed.
  claim result.flat_map(parts_drawn) == graphemes_of(closed_up(syllable)).flat_map(parts_of)
  claim every sign in result { 0 <= sign.x + sign.form.bounds().left }

  text = closed_up(syllable)
  graphemes = graphemes_of(text)
  var all = List<Sign>(), x = 0
  for at, grapheme in graphemes {
    invariant all.flat_map(parts_drawn) == graphemes[..at].flat_map(parts_of)

    chars = unicode.nfd(grapheme).char_list().filter(char => not unicode.is_default_ignorable(char))
    if chars.is_empty() { continue }
    if grapheme == " " {
      x += space_width
      continue
    }

    (letter, end) = if chars.all(char => glyphs.has(char)) {
      brush_letter(chars[0], chars[1..], x)
    } else {
      typeset_letter(grapheme, x)
    }

    room = room_for_tones(all, letter)
    all.append(shifted(letter, room))
    x = end + room
  }

  flush_left(all)
}
