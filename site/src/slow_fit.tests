// The rule for a paper's letter size, followed to the letter: every size is tried, with the
// dedication's lines at every length. It shares the page's spacing, and none of its search.
import ./arrangement { Spacing, Style, arrange, arrange_signature }
import ./block { Block }
import ./geometry { Extent, Length, join }
import ./lines { Hand }
import ./paragraph
import ./samples { drawn_case, usual_margins }
import ./script { Passages, Script }
import ./scroll_draft { least_word_size, word_size_limit }
import ./scroll_fit { fit_scroll }
import ./shares { first_strip, second_strip }
import ./strip_fit { fit_strips }

// A scroll or one strip at one size, with all but its dedication written.
data Trial { script: Script, is_strip: Bool, passages: Passages, unit: Length, small: Length }

fn scroll_at(script: Script, size: Length) -> Trial {
  unit = max(script.smallest, size / script.style.emphasis)
  word = lines.single(script.word, Hand(script.word, size, script.style.word))
  (first, second) = lines.paired(script.first, script.second, unit, script.style.couplet)
  passages = Passages { word, first, second, dedication: Block.empty() }
  Trial { script, is_strip: false, passages, unit, small: max(script.smallest, unit * 52 / 100) }
}

fn strip_at(share: Script, whole: Script, size: Length) -> Trial {
  (first, second) = lines.paired(whole.first, whole.second, size, :downward)
  passages = Passages { word: Block.empty(), first, second, dedication: Block.empty() }
  Trial {
    script: share,
    is_strip: true,
    passages,
    unit: size,
    small: max(whole.smallest, size / 4),
  }
}

fn Trial.content(self, dedication: Extent) -> Extent {
  var sizes = @passages.sizes(@script.seals)
  sizes.dedication = dedication
  if not @is_strip {
    return arrange(sizes, @script.style, Spacing { unit: @unit }).extent
  }

  signature = arrange_signature(sizes, :downward, Spacing { unit: @unit / 2 })
  aside = join(sizes.opening, signature.extent, :downward, @unit / 4).extent
  reach = if aside.width == 0 { 0 } else { aside.width + @unit / 3 + 2 }
  Extent { width: sizes.first.width + 2 * reach, height: max(sizes.first.height, aside.height) }
}

fn Trial.fits(self, dedication: Extent, paper: Extent) -> Bool {
  paper.holds(usual_margins.around(@content(dedication)))
}

fn Trial.usual_limit(self) -> Int {
  (seals, way) = (@script.seals, @script.style.dedication)
  ends = seals.name.along(way) + seals.studio.along(way)
  beside = if @is_strip {
    @passages.first.area.height - seals.opening.height - ends - @unit / 4
  } else {
    @content(Extent {}).along(way) - ends - @unit / 2
  }

  max(beside, 12 * @small)
}

fn Trial.wrapped(self, limit: Int) -> Extent {
  paragraph.write(@script.dedication, @small, @script.style.dedication, limit, false).area.extent()
}

// The dedication's extent with its usual lines, or else with the shortest longer ones that fit. If
// its letters can't be smaller, the longest shorter lines will do.
fn Trial.fitted(self, paper: Extent) -> Extent? {
  if not @fits(Extent {}, paper) { return none }
  usual = @usual_limit()
  var limit = usual
  while limit == usual or @fits(Extent.running(@script.style.dedication, limit, 1), paper) {
    if @fits(@wrapped(limit), paper) { return @wrapped(limit) }
    limit += 1
  }

  if @small > @script.smallest { return none }
  for shorter in reverse 0..usual {
    if @fits(@wrapped(shorter), paper) { return @wrapped(shorter) }
  }

  none
}

fn Trial.fits_with_any_lines(self, paper: Extent) -> Bool {
  if not @fits(Extent {}, paper) { return false }
  for limit in 0..paper.along(@script.style.dedication) {
    if @fits(@wrapped(limit), paper) { return true }
  }

  false
}

// With no main word, this is the size that one would have.
fn word_sizes(script: Script, paper: Extent) -> List<Length> {
  var sizes = List<Length>(), size: Length = least_word_size(script)
  while size <= (word_size_limit(script) else size)
      and scroll_at(script, size).small < paper.width / 2 {
    sizes.push(size)
    size += if script.word.is_empty() { script.style.emphasis } else { 1 }
    if script.word.is_empty() { size -= size % script.style.emphasis }
  }

  sizes
}

fn letter_sizes(passages: Passages) -> List<Int?> {
  [passages.word, passages.first, passages.dedication].map(it => it.cells.first()?.size)
}

test "a scroll gets the largest size that fits, with lines no longer than it needs" (
  seed: u64,
  style: Style,
) {
  set_time_limit(5m)
  (script, paper) = drawn_case(seed, style)
  found = fit_scroll(script, usual_margins, paper)?.passages
  for size in reverse word_sizes(script, paper) {
    trial = scroll_at(script, size)
    dedication = trial.fitted(paper) else continue
    expect found?.dedication.area.extent() == dedication
    expect found.map(it => letter_sizes(it))
      == some(letter_sizes(trial.passages)[..2] + [some(trial.small)])
    return
  }

  // Only uneven lines could save the paper now, and dedication.tests tries every way to break them.
  least = letter_sizes(scroll_at(script, least_word_size(script)).passages)[..2]
  expect found is not some(passages) or letter_sizes(passages)[..2] == least
  if found is not none { return }
  for size in word_sizes(script, paper) {
    expect not scroll_at(script, size).fits_with_any_lines(paper)
  }
}

test "strips get the largest size that fits, each with columns no longer than it needs" (
  seed: u64,
  style: Style,
) {
  set_time_limit(5m)
  (script, paper) = drawn_case(seed, style)
  if not script.has_couplet() { return }
  found = fit_strips(script, usual_margins, paper)
  shares = [first_strip(script), second_strip(script)]
  sizes = List.filled_by((script.largest else paper.height) + 1, it => it)[script.smallest..]
  for size in reverse sizes {
    one = strip_at(shares[0], script, size).fitted(paper) else continue
    other = strip_at(shares[1], script, size).fitted(paper) else continue
    expect found?.first.cells()[0].size == size
    expect found?.first.areas.dedication.extent() == one
    expect found?.second.areas.dedication.extent() == other
    return
  }

  if found is some(pair) {
    expect pair.first.cells()[0].size == script.smallest
    return
  }

  for size in sizes {
    expect not shares.all(it => strip_at(it, script, size).fits_with_any_lines(paper))
  }
}

// The rest are about what she'd notice, and don't go by the rule. Each size is 0 if it's too small.
fn tallest_letters(paper: Extent, script: Script) -> (Int, Int) {
  scroll = fit_scroll(script, usual_margins, paper)?.cells()[0].size else 0
  if not script.has_couplet() { return (scroll, 0) }
  (scroll, fit_strips(script, usual_margins, paper)?.first.cells()[0].size else 0)
}

test "a paper that's at least as wide and as tall never gets smaller letters" (
  seed: u64,
  style: Style,
) {
  set_time_limit(5m)
  var (script, paper) = drawn_case(seed, style)
  var before = tallest_letters(paper, script)
  for step in 0..20 {
    if step % 2 == 0 { paper.width += 1 + step } else { paper.height += 1 + step }
    after = tallest_letters(paper, script)
    expect after.0 >= before.0 and after.1 >= before.1
    before = after
  }
}

test "no paper is gained by a larger smallest size or by more words, or lost to a largest size" (
  seed: u64,
  style: Style,
) {
  set_time_limit(5m)
  (script, paper) = drawn_case(seed, style)
  (scroll, strips) = tallest_letters(paper, script)
  var longer = copy script
  longer.dedication[0].extend(script.dedication[0])
  for harder in [
    Script { ..script, smallest: script.smallest + 1 },
    Script { ..script, word: script.word + script.word },
    Script { ..script, largest: none },
    longer,
  ] {
    (harder_scroll, harder_strips) = tallest_letters(paper, harder)
    expect (scroll > 0 or harder_scroll == 0) and (strips > 0 or harder_strips == 0)
  }
}

test "a strip isn't refused if columns of 7 and 5 fit it, where 6 and 6 are too wide" {
  (script, paper) = drawn_case(13168438064297661304, Style {})
  cells = fit_strips(script, usual_margins, paper)?.second.passages.dedication.cells else []
  expect cells.size == 12 and cells.count(it => it.area.x == cells[0].area.x) != 6
}
