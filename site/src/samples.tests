import ./block { Syllable }
import ./syllables

// Syllables whose letters are each half a capital wide, so that tests can work sizes out by hand.
pub fn plain(text: Str) -> List<Syllable> {
  syllables.split(text)
    .map(it => Syllable { text: it, width: it.char_count() * 50, rise: 100, drop: 20 })
}
