// Compares the two lines of a couplet. Nothing here changes a word.
import unicode
import ./accents { grave, is_tone_mark }

pub data Pair { first: Text?, second: Text? }

pub fn pairs(first: [Text], second: [Text]) -> List<Pair> {
  claim result.size == max(first.size, second.size)
  claim every i, pair in result { pair.first == first.get(i) and pair.second == second.get(i) }

  List.filled_by(max(first.size, second.size), i => Pair {
    first: first.get(i),
    second: second.get(i),
  })
}

pub type Balance = blank | matched(count: Int) | unequal(first: Int, second: Int)

pub fn balance(first: [Text], second: [Text]) -> Balance {
  claim (first.size != second.size) == (result == :unequal(first.size, second.size))

  if first.size != second.size { return :unequal(first.size, second.size) }
  if first.is_empty() { :blank } else { :matched(first.size) }
}

// In verse, the six tones count as either level (bằng) or oblique (trắc).
pub type Tone = level | oblique

// A syllable with no vowel, such as a number or a Hán character, doesn't show its tone.
pub fn tone_of(syllable: Str) -> Tone? {
  chars = unicode.nfd(syllable).lower_ascii().char_list()
  if not chars.any(char => char is 'a' | 'e' | 'i' | 'o' | 'u' | 'y') { return none }
  is_oblique = chars.any(char => is_tone_mark(char) and char != grave)
  if is_oblique { :oblique } else { :level }
}

fn ending(line: [Text]) -> Tone? { tone_of(try line.last()) }

// By custom the first line ends on an oblique tone, and the second on a level one.
pub fn seems_reversed(first: [Text], second: [Text]) -> Bool {
  ending(first) == :level and ending(second) == :oblique
}
