// Breaks a dedication into lines, between its syllables.
import ./block { Block, Syllable, scaled }
import ./geometry { Direction, Length }
import ./lines { Hand, syllable_gap }

// The space between lines, in hundredths of the letter size.
pub table line_gap(direction: Direction) -> Length {
  :across   => 16
  :downward => 60
}

pub fn length_of(syllable: Syllable, hand: Hand) -> Length {
  if hand.direction == :across { scaled(syllable.width, hand.size) } else { hand.rise + hand.drop }
}

// A syllable that's longer than the limit gets a line to itself.
fn wrap(syllables: [Syllable], hand: Hand, limit: Int) -> List<List<Syllable>> {
  claim result.flat_map(it => it) == syllables

  gap = scaled(syllable_gap(hand.direction), hand.size)
  var done = List<List<Syllable>>(), line = List<Syllable>(), used = 0
  for syllable in syllables {
    if not line.is_empty() and used + length_of(syllable, hand) > limit {
      done.push(replace(edit line, []))
      used = 0
    }

    line.push(syllable)
    used += length_of(syllable, hand) + gap
  }

  if not line.is_empty() { done.push(line) }
  done
}

// Narrows the lines as far as it can without adding one, so that the last isn't a stub.
pub fn wrap_evenly(syllables: [Syllable], hand: Hand, limit: Int) -> List<List<Syllable>> {
  claim result.flat_map(it => it) == syllables

  widest = wrap(syllables, hand, limit)
  for tenths in 5..10 {
    narrower = wrap(syllables, hand, limit * tenths / 10)
    if narrower.size == widest.size { return narrower }
  }

  widest
}

fn with_line(take written: Block, line: Block, hand: Hand, is_from_right: Bool) -> Block {
  proved require written.is_at_origin() and line.is_at_origin()
  proved require written.reads_as_paragraph(hand.direction, is_from_right)
  proved require line.reads_as_line(hand.direction)
  claim result.reads_as_paragraph(hand.direction, is_from_right)
  claim result.is_at_origin() and result.cells.size == written.cells.size + line.cells.size
  claim every i, cell in written.cells + line.cells {
    result.cells[i].syllable == cell.syllable and result.cells[i].size == cell.size
  }

  gap = if written.cells.is_empty() { 0 } else { scaled(line_gap(hand.direction), hand.size) }
  area = written.area
  match hand.direction {
    :across => written.followed_by(line.moved(0, area.height + gap))
    :downward if is_from_right => written.moved(line.area.width + gap, 0).followed_by(line)
    :downward => written.followed_by(line.moved(area.width + gap, 0))
  }
}

// Each of the `typed` lines starts a new one. Columns are added on the left if `is_from_right`.
pub fn write(
  typed: [List<Syllable>],
  size: Length,
  direction: Direction,
  limit: Int,
  is_from_right: Bool,
) -> Block {
  claim result.spells(typed.flat_map(it => it), size) and result.is_at_origin()
  claim result.reads_as_paragraph(direction, is_from_right)

  hand = Hand(typed.flat_map(it => it), size, direction)
  wrapped = typed.flat_map(line => wrap_evenly(line, hand, limit))
  prove wrapped.flat_map(it => it) == typed.flat_map(it => it)
  var written = Block.empty()
  for i, syllables in wrapped {
    invariant written.spells(wrapped[..i].flat_map(it => it), size) and written.is_at_origin()
    invariant written.reads_as_paragraph(direction, is_from_right)

    written = with_line(written, lines.single(syllables, hand), hand, is_from_right)
  }

  written
}
