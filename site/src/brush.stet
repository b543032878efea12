// Builds a syllable from the alphabet's letters and accents, and measures its ink.
import unicode
import ./alphabet { Bounds, glyphs }
import ./block { Syllable }
import ./stroke { slant }
import ./syllables { are_syllables_of }

const horn = '\u{31b}'
const dot_below = '\u{323}'
const space_width = 28

// The least bare paper between a tone mark and another letter.
const tone_clearance = 4

// The size of type for a character, and the room that's left for it. A font's capitals are about
// two thirds of its size, so they need larger type to match the brushed ones.
pub table Face | font_size: Int | width: Int | top: Int | bottom: Int {
  narrow       | 100            | 56         | 100      | -26
  wide         | 100            | 100        | 100      | -26
  capital      | 155            | 88         | 170      | -40
}

fn face_for(grapheme: Str) -> Face {
  if grapheme.char_list().any(unicode.is_upper) { return :capital }
  if unicode.display_width(grapheme) > 1 { :wide } else { :narrow }
}

// What the alphabet lacks, such as a Hán character, is set in the device's type.
pub type Form = brushed(Char) | typeset(text: Text, face: Face)

// `y` goes up from the baseline.
pub data Sign { form: Form, x: Int, y: Int = 0 }

fn Form.bounds(self) -> Bounds {
  match self {
    :brushed(char) => glyphs[char].bounds
    :typeset(_, face) => Bounds { left: 0, right: face.width, top: face.top, bottom: face.bottom }
  }
}

fn Sign.placed(self, own: Bounds) -> Bounds {
  Bounds { left: own.left + @x, right: own.right + @x, top: own.top + @y, bottom: own.bottom + @y }
}

fn Sign.bounds(self) -> Bounds { @placed(@form.bounds()) }

fn Sign.bands(self) -> List<Bounds> {
  :brushed(char) = @form else return [@bounds()]
  glyphs[char].bands.map(band => @placed(band))
}

fn Sign.is_tone(self) -> Bool {
  @form is :brushed('\u{300}' | '\u{301}' | '\u{303}' | '\u{309}' | '\u{323}')
}

fn is_above(accent: Char) -> Bool { accent != horn and accent != dot_below }

fn attached(accent: Char, x: Int, y: Int) -> Sign {
  Sign { form: :brushed(accent), x: x + (F64(y) * slant).to_int_clamped(0, 999), y }
}

// An i is the same letter when it has given up its dot for an accent.
spec fn dotted(chars: [Char]) -> [Char] {
  chars.map(char => if char == 'ı' { 'i' } else { char })
}

// A grapheme's letter, and then each of its accents.
spec fn parts_of(grapheme: Str) -> [Char] {
  if grapheme == " " { return [] }
  dotted(unicode.nfd(grapheme).char_list().filter(char => not unicode.is_default_ignorable(char)))
}

spec fn parts_drawn(sign: Sign) -> [Char] {
  match sign.form {
    :brushed(char) => dotted([char])
    :typeset(text, _) => parts_of(text)
  }
}

// Returns a letter that starts at `x` with all its accents, and where the next letter starts.
fn brush_letter(letter: Char, accents: [Char], x: Int) -> (List<Sign>, Int) {
  claim result.0.flat_map(parts_drawn) == dotted([letter] + accents)

  base = if letter == 'i' and accents.any(is_above) { 'ı' } else { letter }
  var signs: List<Sign> = [Sign { form: :brushed(base), x }]
  var end = x + glyphs[base].advance
  height = if glyphs[base].bounds.top > 70 { 100 } else { 50 }
  middle = x + glyphs[base].advance * (if height == 100 { 54 } else { 46 }) / 100
  var above = (middle, height + 11)
  for at, accent in accents {
    invariant signs.flat_map(parts_drawn) == dotted([letter] + accents[..at])

    if accent == horn {
      signs.push(attached(accent, end - 9 - height / 10, height - height / 16))
      end += glyphs[accent].advance
    } else if accent == dot_below {
      // The tail of a y is where its dot would go.
      signs.push(attached(accent, if letter == 'y' { end } else { middle - height / 16 }, 0))
    } else {
      signs.push(attached(accent, above.0, above.1))
      above.1 += glyphs[accent].advance
    }
  }

  (signs, end)
}

fn typeset_letter(grapheme: Str, x: Int) -> (List<Sign>, Int) {
  face = face_for(grapheme)
  ([Sign { form: :typeset(grapheme, face), x }], x + face.width)
}

// How far right `later` has to move to be clear of `earlier`.
fn intrusion(earlier: Bounds, later: Bounds) -> Int {
  is_level = max(earlier.bottom - later.top, later.bottom - earlier.top) < tone_clearance
  if is_level { max(earlier.right + tone_clearance - later.left, 0) } else { 0 }
}

// How far right a letter has to move, so that no tone mark of its own touches the `written` ones,
// and none of theirs touches it.
fn room_for_tones(written: [Sign], letter: [Sign]) -> Int {
  var room = 0
  for later in letter {
    for earlier in reverse written {
      // No letter reaches this far, so nor do those before it.
      if earlier.x < later.x - 300 { break }
      if not earlier.is_tone() and not later.is_tone() { continue }
      if intrusion(earlier.bounds(), later.bounds()) == 0 { continue }
      for one in earlier.bands() {
        for other in later.bands() { room = max(room, intrusion(one, other)) }
      }
    }
  }

  room
}

fn shifted(all: [Sign], right: Int) -> List<Sign> {
  claim result.flat_map(parts_drawn) == all.flat_map(parts_drawn)

  moved = all.map(sign => Sign { ..sign, x: sign.x + right })
  proof flat_map_same(moved, it => parts_drawn(it), all, it => parts_drawn(it))
  moved
}

fn flush_left(all: [Sign]) -> List<Sign> {
  claim result.flat_map(parts_drawn) == all.flat_map(parts_drawn)
  claim every sign in result { 0 <= sign.x + sign.form.bounds().left }

  shifted(all, -(all.map(sign => sign.bounds().left).min() else 0))
}

fn is_visible(char: Char) -> Bool {
  not char.is_space() and not unicode.is_default_ignorable(char)
}

fn is_accent(char: Char) -> Bool {
  // The five tone marks, the circumflex, the breve and the horn.
  claim if char is '\u{300}'..='\u{303}' | '\u{306}' | '\u{309}' | '\u{31b}' | '\u{323}' { result }

  char is '\u{300}'..='\u{36f}' and is_visible(char)
}

// Drops the spaces and invisible characters before an accent, which would part it from its letter.
fn closed_up(syllable: Str) -> Text {
  spec kept = result.char_list()
  claim kept.filter(is_visible) == syllable.char_list().filter(is_visible)
  claim every at in 1..kept.size {
    if is_accent(kept[at]) { is_visible(kept[at - 1]) }
  }

  typed = syllable.char_list()
  var chars = List<Char>(), gap = List<Char>()
  for i, char in typed {
    invariant chars.filter(is_visible) == typed[..i].filter(is_visible)
    invariant gap.filter(is_visible) == [] and every it in gap { not is_visible(it) }
    invariant chars.is_empty() or is_visible(chars[chars.size - 1])
    invariant every at in 1..chars.size {
      if is_accent(chars[at]) { is_visible(chars[at - 1]) }
    }

    if is_visible(char) {
      if not is_accent(char) { chars.extend(gap) }
      gap.clear()
      chars.push(char)
    } else {
      gap.push(char)
    }
  }

  chars.extend(gap)
  text = Text.from_chars(chars)
  prove text.char_list() == chars
  text
}

fn graphemes_of(syllable: Str) -> List<Str> { unicode.graphemes(syllable).list() }

// The signs of a syllable, with the left edge of their ink at 0.
pub fn signs(syllable: Str) -> List<Sign> {
  // No letter or tone mark is left out, added or changed.
  claim result.flat_map(parts_drawn) == graphemes_of(closed_up(syllable)).flat_map(parts_of)
  claim every sign in result { 0 <= sign.x + sign.form.bounds().left }

  text = closed_up(syllable)
  graphemes = graphemes_of(text)
  var all = List<Sign>(), x = 0
  for at, grapheme in graphemes {
    invariant all.flat_map(parts_drawn) == graphemes[..at].flat_map(parts_of)

    chars = unicode.nfd(grapheme).char_list().filter(char => not unicode.is_default_ignorable(char))
    if chars.is_empty() { continue }
    if grapheme == " " {
      x += space_width
      continue
    }

    (letter, end) = if chars.all(char => glyphs.has(char)) {
      brush_letter(chars[0], chars[1..], x)
    } else {
      typeset_letter(grapheme, x)
    }

    room = room_for_tones(all, letter)
    all.append(shifted(letter, room))
    x = end + room
  }

  flush_left(all)
}

spec fn covers(syllable: Syllable, sign: Sign) -> Bool {
  ink = sign.form.bounds()
  0 <= sign.x + ink.left
    and sign.x + ink.right <= syllable.width
    and -syllable.drop <= sign.y + ink.bottom
    and sign.y + ink.top <= syllable.rise
}

// A syllable's measurements cover each sign that's drawn for it.
pub spec fn is_measured(syllable: Syllable) -> Bool {
  opaque
  signs(syllable.text) returns _ and every sign in signs(syllable.text) {
    sign.form.bounds() returns _ and covers(syllable, sign)
  }
}

fn measure(text: Str) -> Syllable {
  claim result.text == text and is_measured(result)

  var syllable = Syllable { text, width: 1, rise: 1, drop: 0 }
  for sign in signs(text) {
    bounds = sign.bounds()
    syllable.width = max(syllable.width, bounds.right)
    syllable.rise = max(syllable.rise, bounds.top)
    syllable.drop = max(syllable.drop, -bounds.bottom)
  }

  syllable
}

pub spec fn is_line_of(line: [Syllable], typed: Str) -> Bool {
  opaque
  are_syllables_of(line.map(syllable => syllable.text), typed)
    and every syllable in line { is_measured(syllable) }
}

pub fn measure_line(text: Str) -> List<Syllable> {
  claim is_line_of(result, text)

  syllables.split(text).map(it => measure(it))
}

pub spec fn are_lines_of(lines: [List<Syllable>], typed: Str) -> Bool {
  written = typed.lines().filter(line => not unicode.trim(line).is_empty())
  lines.size == written.size and every i, line in lines { is_line_of(line, written[i]) }
}

// Blank lines are left out.
pub fn measure_lines(text: Str) -> List<List<Syllable>> {
  claim are_lines_of(result, text)

  text.lines().filter(line => not unicode.trim(line).is_empty()).map(measure_line)
}
