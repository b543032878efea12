// Puts each accent back beside its letter, where typing or pasting has left a gap between them.
import unicode

fn is_visible(char: Char) -> Bool {
  not char.is_space() and not unicode.is_default_ignorable(char)
}

fn is_accent(char: Char) -> Bool {
  // The five tone marks, the circumflex, the breve and the horn.
  claim if char is '\u{300}'..='\u{303}' | '\u{306}' | '\u{309}' | '\u{31b}' | '\u{323}' { result }

  char is '\u{300}'..='\u{36f}' and is_visible(char)
}

// Drops the spaces and invisible characters before an accent, which would part it from its letter.
pub fn closed_up(syllable: Str) -> Text {
  spec kept = result.char_list()
  claim kept.filter(is_visible) == syllable.char_list().filter(is_visible)
  claim every at in 1..kept.size {
    if is_accent(kept[at]) { is_visible(kept[at - 1]) }
  }

  typed = syllable.char_list()
  var chars = List<Char>(), gap = List<Char>()
  for i, char in typed {
    invariant chars.filter(is_visible) == typed[..i].filter(is_visible)
    invariant gap.filter(is_visible) == [] and every it in gap { not is_visible(it) }
    invariant chars.is_empty() or is_visible(chars[chars.size - 1])
    invariant every at in 1..chars.size {
      if is_accent(chars[at]) { is_visible(chars[at - 1]) }
    }

    if is_visible(char) {
      if not is_accent(char) { chars.extend(gap) }
      gap.clear()
      chars.push(char)
    } else {
      gap.push(char)
    }
  }

  chars.extend(gap)
  text = Text.from_chars(chars)
  prove text.char_list() == chars
  text
}
