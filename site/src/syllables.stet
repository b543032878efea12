// Cuts text into syllables. Everything else on the page moves whole syllables, so this is the only
// place where one could be split or lose a tone mark.
import unicode

// A `mark` clings to whatever is before it, and an `opener`, such as a bracket, to what follows. A
// `joiner`, such as an apostrophe or a loose accent, may be at either end or in the middle.
type Kind = letter | digit | mark | joiner | han | opener | punctuation | space

// The five tone marks, and the circumflex, the breve and the horn, are all in this range.
spec fn is_accent(char: Char) -> Bool { '\u{300}' <= char <= '\u{36f}' }

// These ranges have all the letters of Vietnamese, with their accents or without.
spec fn is_vietnamese_letter(char: Char) -> Bool {
  char is 'A'..='Z' | 'a'..='z' | 'À'..='Õ' | 'Ù'..='Ý' | 'à'..='õ' | 'ù'..='ý' | 'Ă'..='ư'
    | 'Ạ'..='ỹ'
}

fn kind_of(char: Char) -> Kind {
  claim if is_accent(char) { result == :mark }
  claim if is_vietnamese_letter(char) { result == :letter }

  match char {
    '×' | '÷' => :punctuation
    'A'..='Z' | 'a'..='z' | '\u{c0}'..='\u{24f}' | '\u{1e00}'..='\u{1eff}' => :letter
    '\u{300}'..='\u{36f}' => :mark
    '\'' | '’' | '´' | '`' | '^' | '~' | 'ˆ' | '˜' | '˘' => :joiner
    '(' | '[' | '“' | '‘' | '«' | '「' | '《' => :opener
    else => kind_by_unicode(char)
  }
}

fn kind_by_unicode(char: Char) -> Kind {
  if char.is_space() { return :space }
  if unicode.is_default_ignorable(char) { return :joiner }
  if unicode.mark_category(char) is not none { return :mark }
  if unicode.script(char) == :han { return :han }
  if unicode.is_letter(char) { return :letter }
  if unicode.is_digit(char) { :digit } else { :punctuation }
}

fn is_spoken(char: Char) -> Bool { kind_of(char) is :letter | :digit | :han }

// A Hán character is a syllable by itself. A date such as 6.2.2027 stays in one piece.
table is_break(earlier: Kind, last: Kind, next: Kind) -> Bool {
  _      | _                                         | :han              => true
  :digit | :punctuation                              | :digit            => false
  _      | :space or :opener or :punctuation or :han | :letter or :digit => true
  _      | _                                         | _                 => false
}

// A straight quote or an apostrophe opens a quotation only if there's a space before it.
fn opens(before: Char, char: Char) -> Bool {
  kind_of(char) == :opener
    or (kind_of(before) == :space and (char == '"' or kind_of(char) == :joiner))
}

// How much of a piece stays with its syllable. The rest, such as a bracket, opens the next one.
fn kept_size(piece: [Char]) -> Int {
  claim result == piece.size
    or (0 < result < piece.size and opens(piece[result - 1], piece[result]))

  var size = piece.size
  for at in reverse 1..piece.size {
    if is_spoken(piece[at]) or kind_of(piece[at]) == :mark { break }
    if opens(piece[at - 1], piece[at]) { size = at }
  }

  size
}

// Whether a cut between these would split a run of letters, or part an accent from its letter.
spec fn is_harmful_cut(before: Char, after: Char) -> Bool {
  is_accent(after)
    or (is_vietnamese_letter(after) and (is_vietnamese_letter(before) or is_accent(before)))
}

// Each piece is a syllable with the spaces and the punctuation that surround it.
fn pieces(chars: [Char]) -> List<List<Char>> {
  claim result.flat_map(piece => piece) == chars
  claim every piece in result { piece.size > 0 }
  claim every i in 1..result.size {
    not is_harmful_cut(result[i - 1][result[i - 1].size - 1], result[i][0])
  }

  // Punctuation never gets a piece to itself, since it would take up a position in a couplet.
  first_spoken = chars.find_where(is_spoken) else chars.size
  var done = List<List<Char>>(), piece = List<Char>()
  var earlier = Kind.space, last = Kind.space
  for at, char in chars {
    invariant if at > 0 { piece.size > 0 and piece[piece.size - 1] == chars[at - 1] }
    invariant if at > 0 and kind_of(chars[at - 1]) != :joiner { last == kind_of(chars[at - 1]) }

    kind = kind_of(char)
    if at > first_spoken and is_break(earlier, last, kind) {
      size = kept_size(piece)
      done.push(piece[..size])
      piece.remove_range(0, size)
    }

    piece.push(char)
    if kind != :joiner { (earlier, last) = (last, kind) }
  }

  if not piece.is_empty() { done.push(piece) }
  done
}

// An accent that was typed after a space goes back onto its letter.
fn spell(piece: [Char]) -> Text {
  var text = ""
  for char in piece {
    if unicode.mark_category(char) is not none { text = Text(unicode.trim(text)) }
    text.push_char(char)
  }

  unicode.words(text).join(" ")
}

pub fn split(text: Str) -> List<Text> {
  pieces(unicode.trim(text).char_list()).map(piece => spell(piece))
}
