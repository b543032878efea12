// Builds a syllable from the alphabet's letters and accents, and measures its ink.
import unicode
import ./alphabet { Bounds, glyphs }
import ./block { Syllable }
import ./stroke { slant }
import ./syllables

const horn = '\u{31b}'
const dot_below = '\u{323}'
const space_width = 28

// What the alphabet lacks, such as a Hán character, is set in the device's type.
pub type Form = brushed(Char) | typeset(text: Text, width: Int)

// `y` goes up from the baseline.
pub data Sign { form: Form, x: Int, y: Int = 0 }

fn Sign.bounds(self) -> Bounds {
  own = match @form {
    :brushed(char) => glyphs[char].bounds
    :typeset(_, width) => Bounds { left: 0, right: width, top: 100, bottom: -26 }
  }

  Bounds { left: own.left + @x, right: own.right + @x, top: own.top + @y, bottom: own.bottom + @y }
}

fn is_above(accent: Char) -> Bool { accent != horn and accent != dot_below }

fn attached(accent: Char, x: Int, y: Int) -> Sign {
  Sign { form: :brushed(accent), x: x + (F64(y) * slant).to_int_clamped(0, 999), y }
}

// Returns a letter that starts at `x` with all its accents, and where the next letter starts.
fn brush_letter(letter: Char, accents: [Char], x: Int) -> (List<Sign>, Int) {
  base = if letter == 'i' and accents.any(is_above) { 'ı' } else { letter }
  var signs: List<Sign> = [Sign { form: :brushed(base), x }]
  var end = x + glyphs[base].advance
  height = if glyphs[base].bounds.top > 70 { 100 } else { 50 }
  middle = x + glyphs[base].advance * (if height == 100 { 54 } else { 46 }) / 100
  var above = (middle, height + 11)
  for accent in accents {
    if accent == horn {
      signs.push(attached(accent, end - 9 - height / 10, height - height / 16))
      end += glyphs[accent].advance
    } else if accent == dot_below {
      // The tail of a y is where its dot would go.
      signs.push(attached(accent, if letter == 'y' { end } else { middle - height / 16 }, 0))
    } else {
      signs.push(attached(accent, above.0, above.1))
      above.1 += glyphs[accent].advance
    }
  }

  (signs, end)
}

// The signs of a syllable, with the left edge of their ink at 0.
pub fn signs(syllable: Str) -> List<Sign> {
  var all = List<Sign>(), x = 0
  for grapheme in unicode.graphemes(syllable) {
    chars = unicode.nfd(grapheme).char_list().filter(char => not unicode.is_default_ignorable(char))
    if chars.is_empty() { continue }
    if grapheme == " " {
      x += space_width
    } else if chars.all(char => glyphs.has(char)) {
      (letter, end) = brush_letter(chars[0], chars[1..], x)
      all.append(letter)
      x = end
    } else {
      width = if unicode.display_width(grapheme) > 1 { 100 } else { 56 }
      all.push(Sign { form: :typeset(grapheme, width), x })
      x += width
    }
  }

  left = all.map(sign => sign.bounds().left).min() else 0
  all.map(sign => Sign { ..sign, x: sign.x - left })
}

fn measure(text: Str) -> Syllable {
  var syllable = Syllable { text, width: 1, rise: 1, drop: 0 }
  for sign in signs(text) {
    bounds = sign.bounds()
    syllable.width = max(syllable.width, bounds.right)
    syllable.rise = max(syllable.rise, bounds.top)
    syllable.drop = max(syllable.drop, -bounds.bottom)
  }

  syllable
}

pub fn measure_line(text: Str) -> List<Syllable> { syllables.split(text).map(it => measure(it)) }
