// Cuts text into syllables. Everything else on the page moves whole syllables, so this is the only
// place where one could be split or lose a tone mark.
import unicode

// A `mark` clings to whatever is before it, and an `opener`, such as a bracket, to what follows. A
// `joiner`, such as an apostrophe or a loose accent, may be at either end or in the middle.
type Kind = letter | digit | mark | joiner | han | opener | punctuation | space

// The five tone marks, and the circumflex, the breve and the horn, are all in this range.
spec fn is_accent(char: Char) -> Bool { '\u{300}' <= char <= '\u{36f}' }

// These ranges have all the letters of Vietnamese, with their accents or without.
spec fn is_vietnamese_letter(char: Char) -> Bool {
  char is 'A'..='Z' | 'a'..='z' | 'À'..='Õ' | 'Ù'..='Ý' | 'à'..='õ' | 'ù'..='ý' | 'Ă'..='ư'
    | 'Ạ'..='ỹ'
}

fn kind_of(char: Char) -> Kind {
  claim if is_accent(char) { result == :mark }
  claim if is_vietnamese_letter(char) { result == :letter }

  match char {
    '×' | '÷' => :punctuation
    'A'..='Z' | 'a'..='z' | '\u{c0}'..='\u{24f}' | '\u{1e00}'..='\u{1eff}' => :letter
    '\u{300}'..='\u{36f}' => :mark
    '\'' | '’' | '´' | '`' | '^' | '~' | 'ˆ' | '˜' | '˘' => :joiner
    '(' | '[' | '“' | '‘' | '«' | '「' | '《' => :opener
    else => kind_by_unicode(char)
  }
}

fn kind_by_unicode(char: Char) -> Kind {
  if char.is_space() { return :space }
  if unicode.mark_category(char) is not none { return :mark }
  if unicode.is_default_ignorable(char) { return :joiner }
  if unicode.script(char) == :han { return :han }
  if unicode.is_letter(char) { return :letter }
  if unicode.is_digit(char) { :digit } else { :punctuation }
}

// A Hán character is a syllable by itself. A date such as 6.2.2027 stays in one piece.
table may_cut_kinds(before: Kind, after: Kind) -> Bool {
  :opener                        | _               => false
  _                              | :han or :opener => true
  :space or :han or :punctuation | :letter         => true
  :space or :han                 | :digit          => true
  :space                         | :joiner         => true
  _                              | _               => false
}

fn may_cut(before: Char, after: Char) -> Bool {
  // A straight quote opens a quotation only if there's a space before it.
  if after == '"' { return kind_of(before) == :space }
  before != '"' and may_cut_kinds(kind_of(before), kind_of(after))
}

fn is_spoken(char: Char) -> Bool { kind_of(char) is :letter | :digit | :han }

// Whether a cut between these would split a run of letters, or part an accent from its letter.
spec fn is_harmful_cut(before: Char, after: Char) -> Bool {
  is_accent(after)
    or (is_vietnamese_letter(after) and (is_vietnamese_letter(before) or is_accent(before)))
}

// Each piece is a syllable with the spaces and the punctuation that surround it.
fn pieces(chars: [Char]) -> List<List<Char>> {
  claim result.flat_map(piece => piece) == chars
  claim every piece in result { piece.size > 0 }
  claim every i in 1..result.size {
    not is_harmful_cut(result[i - 1][result[i - 1].size - 1], result[i][0])
  }

  // Punctuation never gets a piece to itself, since it would take up a position in a couplet.
  last_spoken = chars.find_last_where(is_spoken) else 0
  var done = List<List<Char>>(), piece = List<Char>()
  for at, char in chars {
    if piece.last() is some(before) and may_cut(before, char) {
      if at <= last_spoken and piece.any(is_spoken) { done.push(replace(edit piece, [])) }
    }

    piece.push(char)
  }

  if not piece.is_empty() { done.push(piece) }
  done
}

// An accent that was typed after a space goes back onto its letter.
fn spell(piece: [Char]) -> Text {
  var text = ""
  for char in piece {
    if unicode.mark_category(char) is not none { text = Text(unicode.trim(text)) }
    text.push_char(char)
  }

  unicode.words(text).join(" ")
}

pub fn split(text: Str) -> List<Text> {
  pieces(unicode.trim(text).char_list()).map(piece => spell(piece))
}
