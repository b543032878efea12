// Writes out a scroll at one size, and works out the paper that it needs. A headpiece is written as
// a scroll that has only a main word.
import ./arrangement { Parts, Plan, Spacing, arrange }
import ./block { Block }
import ./dedication { Dedication, dedication_measure, leeway }
import ./geometry { Extent, Length }
import ./layout { Margins }
import ./lines { Hand }
import ./room { Room }
import ./script { Passages, Script, is_within_limit }

// A dedication's letters are this many hundredths of the couplet's, if the brush allows.
const scroll_dedication_percent = 52

// Every size follows from the main word's, even if there's no such word. This is the last at which
// the tallest letters that there are keep to her limit.
pub fn word_size_limit(script: Script) -> Length? {
  largest = try script.largest
  if not script.word.is_empty() { return largest }
  unit = if script.has_couplet() {
    largest
  } else {
    (largest * 100 + 99) / scroll_dedication_percent
  }

  (unit + 1) * script.style.emphasis - 1
}

pub spec fn is_allowed(script: Script, word_size: Length) -> Bool {
  script.can_be_written() and is_within_limit(word_size, word_size_limit(script))
}

// The main word keeps its emphasis even when the other letters are as small as they can be, unless
// it would then be too large for her to write.
pub fn least_word_size(script: Script) -> Length {
  claim result >= script.smallest
  claim if script.can_be_written() { is_allowed(script, result) }

  emphasized = if script.has_small_writing() {
    script.smallest * script.style.emphasis
  } else {
    script.smallest
  }

  limit = word_size_limit(script) else return emphasized
  max(script.smallest, min(emphasized, limit))
}

pub fn is_emphasis_cut(script: Script) -> Bool {
  least_word_size(script) < least_word_size(script.without_limit())
}

pub fn verse_size(script: Script, word_size: Length) -> Length {
  max(script.smallest, word_size / script.style.emphasis)
}

// With no main word, a size that isn't a multiple of the emphasis gives the same letters as the
// last.
pub fn is_new_size(script: Script, word_size: Length) -> Bool {
  not script.word.is_empty()
    or word_size == least_word_size(script)
    or word_size % script.style.emphasis == 0
}

// The main word and the couplet, with no dedication yet.
pub fn write_body(script: Script, word_size: Length) -> Passages {
  word = lines.single(script.word, Hand(script.word, word_size, script.style.word))
  (first, second) =
    lines.paired(script.first, script.second, verse_size(script, word_size), script.style.couplet)
  Passages { word, first, second, dedication: Block.empty() }
}

// The dedication and its seals usually wrap to the length of what they sit beside.
pub fn scroll_dedication(script: Script, body: Passages, word_size: Length) -> Dedication {
  (unit, direction) = (verse_size(script, word_size), script.style.dedication)
  size = max(script.smallest, unit * scroll_dedication_percent / 100)
  beside = arrange(body.sizes(script.seals), script.style, Spacing { unit }).extent.along(direction)
  seals = script.seals.name.along(direction) + script.seals.studio.along(direction) + unit / 2
  usual_limit = max(beside - seals, size * dedication_measure)
  Dedication {
    typed: script.dedication,
    size,
    direction,
    is_from_right: script.style.is_from_right,
    usual_limit,
    leeway: leeway(size > script.smallest, word_size > least_word_size(script)),
  }
}

// Everything at this size, with the dedication's usual lines.
pub fn draft_scroll(script: Script, word_size: Length) -> Passages {
  proved require word_size >= script.smallest
  claim result.are_ready(script)
  claim if is_allowed(script, word_size) { result.keep_to(script.largest) }

  body = write_body(script, word_size)
  Passages { ..body, dedication: scroll_dedication(script, body, word_size).write_as_usual() }
}

pub fn plan_scroll(script: Script, sizes: Parts<Extent>, word_size: Length, air: Extent) -> Plan {
  arrange(sizes, script.style, Spacing { unit: verse_size(script, word_size), air })
}

pub fn scroll_needed(
  script: Script,
  margins: Margins,
  sizes: Parts<Extent>,
  word_size: Length,
) -> Extent {
  margins.around(plan_scroll(script, sizes, word_size, Extent {}).extent)
}

// The paper that the script needs with her smallest brush, and the dedication's usual lines.
pub fn least_paper(script: Script, margins: Margins) -> Extent {
  size = least_word_size(script)
  scroll_needed(script, margins, draft_scroll(script, size).sizes(script.seals), size)
}

// What a scroll's body and seals leave for its dedication.
pub type ScrollRoom {
  script: read Script,
  margins: Margins,
  paper: Extent,
  sizes: Parts<Extent>,
  word_size: Length,
}

pub fn ScrollRoom.new(
  script: Script,
  margins: Margins,
  paper: Extent,
  body: Passages,
  word_size: Length,
) -> ScrollRoom {
  ScrollRoom { script, margins, paper, sizes: body.sizes(script.seals), word_size }
}

pub ScrollRoom is Room {
  fn paper(self) -> Extent { @paper }

  fn needed(self, dedication: Extent) -> Extent {
    scroll_needed(@script, @margins, Parts { ..@sizes, dedication }, @word_size)
  }
}
