// Cuts text into syllables. Everything else on the page moves whole syllables, so this is the only
// place where one could be split or lose a tone mark.
import unicode

// An `accent` joins what's on either side of it. Any other `mark`, such as a keycap, only clings to
// what's before it, and an `opener`, such as a bracket, to what follows. A `joiner`, such as an
// apostrophe or a loose accent, may be at either end or in the middle.
type Kind = letter | digit | accent | mark | joiner | han | opener | punctuation | space

// These neither make a cut nor prevent one.
fn Kind.is_neutral(self) -> Bool { self is :mark | :joiner }

fn Kind.clings(self) -> Bool { self is :accent | :mark }

// The five tone marks, and the circumflex, the breve and the horn, are all in this range. U+034F is
// there too, but it's invisible.
spec fn is_accent(char: Char) -> Bool { '\u{300}' <= char <= '\u{36f}' and char != '\u{34f}' }

// These ranges have all the letters of Vietnamese, with their accents or without.
spec fn is_vietnamese_letter(char: Char) -> Bool {
  char is 'A'..='Z' | 'a'..='z' | 'À'..='Õ' | 'Ù'..='Ý' | 'à'..='õ' | 'ù'..='ý' | 'Ă'..='ư'
    | 'Ạ'..='ỹ'
}

// What she's likely to type between two syllables.
spec fn is_separator(char: Char) -> Bool {
  char.is_space()
    or char is ',' | '.' | ';' | ':' | '!' | '?' | '-' | '/' | '(' | ')' | '"' | '“' | '”' | '–'
      | '—' | '…'
}

fn kind_of(char: Char) -> Kind {
  claim (result == :space) == char.is_space()
  claim if is_separator(char) { result is :space | :opener | :punctuation }
  claim is_accent(char) == (result == :accent)
  claim if is_vietnamese_letter(char) { result == :letter }

  match char {
    '×' | '÷' => :punctuation
    'A'..='Z' | 'a'..='z' | '\u{c0}'..='\u{24f}' | '\u{1e00}'..='\u{1eff}' => :letter
    '\u{34f}' => :mark
    '\u{300}'..='\u{36f}' => :accent
    '\u{115f}' | '\u{1160}' | '\u{3164}' | '\u{ffa0}' => :punctuation  // These look like spaces.
    '\'' | '’' | '´' | '`' | '^' | '~' | 'ˆ' | '˜' | '˘' => :joiner
    '(' | '[' | '“' | '‘' | '«' | '「' | '《' => :opener
    else => kind_by_unicode(char)
  }
}

fn kind_by_unicode(char: Char) -> Kind {
  if char.is_space() { return :space }
  if unicode.is_default_ignorable(char) { return :joiner }
  if unicode.mark_category(char) is not none { return :mark }
  if unicode.script(char) == :han { return :han }
  if unicode.is_letter(char) { return :letter }
  if unicode.is_digit(char) { :digit } else { :punctuation }
}

fn is_spoken(char: Char) -> Bool { kind_of(char) is :letter | :digit | :han }

// A Hán character is a syllable by itself. A date such as 6.2.2027 stays in one piece.
table is_break(earlier: Kind, last: Kind, next: Kind) -> Bool {
  _      | _                                         | :han              => true
  :digit | :punctuation                              | :digit            => false
  _      | :space or :opener or :punctuation or :han | :letter or :digit => true
  _      | _                                         | _                 => false
}

// A straight quote or an apostrophe opens a quotation only if there's a space before it.
fn opens(before: Char, char: Char) -> Bool {
  kind_of(char) == :opener
    or (kind_of(before) == :space and (char == '"' or kind_of(char) == :joiner))
}

// Returns what stays with a piece's syllable, and what opens the next one, such as a bracket.
fn part_opening(piece: [Char]) -> (List<Char>, List<Char>) {
  claim result.0 + result.1 == piece
  claim result.0.filter(is_sounded) == piece.filter(is_sounded)
    and result.1.filter(is_sounded) == []
  claim result.1.is_empty()
    or (result.0.size > 0 and opens(result.0[result.0.size - 1], result.1[0]))

  var size = piece.size
  for at in reverse 1..piece.size {
    if is_spoken(piece[at]) or kind_of(piece[at]).clings() { break }
    if opens(piece[at - 1], piece[at]) { size = at }
  }

  (piece[..size], piece[size..])
}

// Whether a cut between these would split a run of letters, or part an accent from its letter.
spec fn is_harmful_cut(before: Char, after: Char) -> Bool {
  is_accent(after)
    or (is_vietnamese_letter(after) and (is_vietnamese_letter(before) or is_accent(before)))
}

spec fn may_follow(piece: [Char], next: [Char]) -> Bool {
  piece.size > 0 and next.size > 0 and not is_harmful_cut(piece[piece.size - 1], next[0])
}

// Whether a piece has a letter, and later another straight after a space or punctuation.
spec fn lacks_a_cut(piece: [Char]) -> Bool {
  any at in 1..piece.size {
    is_separator(piece[at - 1])
      and is_vietnamese_letter(piece[at])
      and any earlier in 0..at { is_vietnamese_letter(piece[earlier]) }
  }
}

// Whether a piece has a letter and then a space, with no accent after that to close it up.
spec fn ends_in_a_gap(piece: [Char]) -> Bool {
  claim if result { piece.any(is_vietnamese_letter) }

  char = piece.last() else return false
  before = piece[..piece.size - 1]
  if char.is_space() {
    return before.any(is_vietnamese_letter) or ends_in_a_gap(before)
  }

  not is_accent(char) and ends_in_a_gap(before)
}

// Whether a piece has letters on both sides of such a space, whatever else is between them.
spec fn spans_a_gap(piece: [Char]) -> Bool {
  any at in 0..piece.size {
    is_vietnamese_letter(piece[at]) and ends_in_a_gap(piece[..at])
  }
}

spec fn is_sounded(char: Char) -> Bool {
  kind_of(char) is :letter | :digit | :han | :accent | :mark
}

// The kinds of the last two characters that aren't neutral.
spec fn last_kinds(chars: [Char]) -> (Kind, Kind) {
  char = chars.last() else return (:space, :space)
  before = last_kinds(chars[..chars.size - 1])
  if kind_of(char).is_neutral() { before } else { (before.1, kind_of(char)) }
}

// Whether `char` starts a syllable other than the first.
spec fn starts_another(before: [Char], char: Char) -> Bool {
  (earlier, last) = last_kinds(before)
  follows_a_pause = last is :space | :opener | :punctuation | :han
  before.any(is_spoken) and match kind_of(char) {
    :han => true
    :letter => follows_a_pause
    :digit => follows_a_pause and not (earlier == :digit and last == :punctuation)
    else => false
  }
}

// The letters and accents of each syllable in a text, without the spaces and the punctuation.
spec fn syllables_in(chars: [Char]) -> [[Char]] {
  claim result.size > 0

  char = chars.last() else return [[]]
  before = chars[..chars.size - 1]
  found = syllables_in(before)
  if starts_another(before, char) { return found + [[char]] }
  if is_sounded(char) { found[..found.size - 1] + [found[found.size - 1] + [char]] } else { found }
}

// The pieces have every character, and each has just one whole syllable.
spec fn are_pieces_of(cut: [List<Char>], chars: [Char]) -> Bool {
  cut.flat_map(piece => piece) == chars
    and (chars.is_empty() or cut.map(piece => piece.filter(is_sounded)) == syllables_in(chars))
    and (every piece in cut {
      piece.size > 0 and not lacks_a_cut(piece) and not spans_a_gap(piece)
    })
    and every i in 1..cut.size { may_follow(cut[i - 1], cut[i]) }
}

// Each piece is a syllable with the spaces and the punctuation that surround it.
fn pieces(chars: [Char]) -> List<List<Char>> {
  claim are_pieces_of(result, chars)

  // Punctuation never gets a piece to itself, since it would take up a position in a couplet.
  first_spoken = chars.find_where(is_spoken) else chars.size
  var done = List<List<Char>>(), piece = List<Char>()
  var earlier = Kind.space, last = Kind.space
  for at, char in chars {
    invariant done.flat_map(it => it) + piece == chars[..at]
    invariant every it in done { it.size > 0 and not lacks_a_cut(it) and not spans_a_gap(it) }
    invariant not lacks_a_cut(piece) and not spans_a_gap(piece)
    invariant if piece.any(is_vietnamese_letter) { at > first_spoken }
    invariant if ends_in_a_gap(piece) { is_break(earlier, last, :digit) }
    invariant every i in 1..done.size { may_follow(done[i - 1], done[i]) }
    invariant if done.last() is some(before) { at > 0 and may_follow(before, piece) }
    invariant if at > 0 { piece.size > 0 and piece[piece.size - 1] == chars[at - 1] }
    invariant if at > 0 and not kind_of(chars[at - 1]).is_neutral() {
      last == kind_of(chars[at - 1])
    }

    invariant (earlier, last) == last_kinds(chars[..at])
    invariant done.map(it => it.filter(is_sounded)) + [piece.filter(is_sounded)]
      == syllables_in(chars[..at])

    kind = kind_of(char)
    prove chars[..at + 1][..at] == chars[..at]
    prove (at > first_spoken) == chars[..at].any(is_spoken)
    prove starts_another(chars[..at], char) == (at > first_spoken and is_break(earlier, last, kind))
    if at > first_spoken and is_break(earlier, last, kind) {
      (kept, opening) = part_opening(piece)
      done.push(kept)
      piece = opening
    }

    piece.push(char)
    if not kind.is_neutral() { (earlier, last) = (last, kind) }
  }

  if not piece.is_empty() { done.push(piece) }
  done
}

spec fn without_spaces(chars: [Char]) -> [Char] { chars.filter(char => not char.is_space()) }

// For each space, how many other characters are before it.
spec fn gaps_in(chars: [Char]) -> [Int] {
  char = chars.last() else return []
  before = chars[..chars.size - 1]
  gaps_in(before) + if char.is_space() { [without_spaces(before).size] } else { [] }
}

// Only spaces differ. None is in a new place, and none parts an accent from its letter.
spec fn is_spelling_of(spelled: [Char], piece: [Char]) -> Bool {
  without_spaces(spelled) == without_spaces(piece)
    and (every gap in gaps_in(spelled) { gaps_in(piece).has(gap) })
    and every at in 1..spelled.size { not (spelled[at - 1].is_space() and is_accent(spelled[at])) }
}

// Tidies the spaces. An accent that was typed after one goes back onto its letter.
fn spell(piece: [Char]) -> Text {
  claim is_spelling_of(result.char_list(), piece)

  var spelled = List<Char>()
  for at, char in piece {
    invariant is_spelling_of(spelled, piece[..at])
    invariant spelled.is_empty() or not spelled[spelled.size - 1].is_space()

    if char.is_space() { continue }
    if not spelled.is_empty() and piece[at - 1].is_space() and not kind_of(char).clings() {
      spelled.push(' ')
    }

    spelled.push(char)
  }

  text = Text.from_chars(spelled)
  prove text.char_list() == spelled
  text
}

// These are just the syllables that were typed, each of them whole, and in their order.
pub spec fn are_syllables_of(syllables: [Text], typed: Str) -> Bool {
  opaque
  any cut: List<List<Char>> {
    are_pieces_of(cut, unicode.trim(typed).char_list())
      and syllables.size == cut.size
      and every i, syllable in syllables { is_spelling_of(syllable.char_list(), cut[i]) }
  }
}

pub fn split(text: Str) -> List<Text> {
  claim are_syllables_of(result, text)

  pieces(unicode.trim(text).char_list()).map(piece => spell(piece))
}
