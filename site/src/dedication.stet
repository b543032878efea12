// Finds a length for a dedication's lines at which it fits a paper.
import ./block { Block, Syllable, scaled }
import ./geometry { Direction, Extent, Length }
import ./lines { Hand, syllable_gap }
import ./paragraph { length_of, line_gap, wrap_evenly }

// However small the rest is, a dedication's lines may be this many times its letter size.
pub const dedication_measure = 12

// What may be done to lines that don't fit as they usually wrap. Each case allows those before it.
pub type Leeway = longer | shorter | uneven

// Letters that can't shrink to fit may have shorter lines instead. If nothing else can shrink
// either, any breaks are better than refusing the paper.
pub table leeway(can_letters_shrink: Bool, can_rest_shrink: Bool) -> Leeway {
  true  | _     => :longer
  false | true  => :shorter
  false | false => :uneven
}

pub data Dedication {
  typed: [List<Syllable>],
  size: Length,
  direction: Direction,
  is_from_right: Bool,
  usual_limit: Int,
  leeway: Leeway,
}

pub spec fn Dedication.is_written_in(self, block: Block) -> Bool {
  block.spells(@typed.flat_map(it => it), @size)
    and block.is_at_origin()
    and block.reads_as_paragraph(@direction, @is_from_right)
}

pub fn Dedication.write(self, limit: Int) -> Block {
  claim @is_written_in(result)

  paragraph.write(@typed, @size, @direction, limit, @is_from_right)
}

pub fn Dedication.write_as_usual(self) -> Block { @write(@usual_limit) }

fn Dedication.hand(self) -> Hand { Hand(@typed.flat_map(it => it), @size, @direction) }

// How much room a syllable takes along its line, and across it.
data Footprint { length: Length, depth: Length }

fn Dedication.footprints(self) -> List<List<Footprint>> {
  along = @hand()
  crosswise = Hand { ..along, direction: @direction.crosswise() }
  @typed.map(line => {
    line.map(it => Footprint { length: length_of(it, along), depth: length_of(it, crosswise) })
  })
}

// The least depth for some syllables, with a gap after each line, and where their last line starts.
data Packing { depth: Int, last_start: Int }

// Tries all the ways to break a typed line within `limit`. Item n is the best for its first n
// syllables. It gives up once that's too deep for the paper.
fn Dedication.pack(self, line: [Footprint], limit: Int, paper: Extent) -> List<Packing>? {
  gap = scaled(syllable_gap(@direction), @size)
  between_lines = scaled(line_gap(@direction), @size)
  var packings: List<Packing> = [Packing { depth: 0, last_start: 0 }]
  for last in 0..line.size {
    var length = -gap, deepest = 0, least = Int.max_value(), last_start = last
    for first in reverse 0..=last {
      length += gap + line[first].length
      if length > limit { break }
      deepest = max(deepest, line[first].depth)
      depth = packings[first].depth + deepest + between_lines
      if depth < least { (least, last_start) = (depth, first) }
    }

    if least - between_lines > paper.along(@direction.crosswise()) { return none }
    packings.push(Packing { depth: least, last_start })
  }

  packings
}

fn break_as_packed(line: [Syllable], packings: [Packing]) -> List<List<Syllable>> {
  claim result.flat_map(it => it) == line

  var broken = List<List<Syllable>>(), end = line.size
  while end > 0 {
    invariant 0 <= end <= line.size and broken.flat_map(it => it) == line[end..]

    start = packings[end].last_start
    broken.insert(0, line[start..end])
    end = start
  }

  broken
}

// Whether the paper is deep enough for the tightest lines within `limit`.
fn Dedication.has_depth(
  self,
  footprints: [List<Footprint>],
  limit: Int,
  paper: Extent,
  needed: fn(Extent) -> Extent,
) -> Bool {
  var depth = -scaled(line_gap(@direction), @size)
  for line in footprints {
    packings = @pack(line, limit, paper) else return false
    depth += packings[line.size].depth
  }

  paper.holds(needed(Extent.running(@direction, 1, max(depth, 0))))
}

// A column is as wide as its widest syllable, so uneven columns can be narrower than even ones.
fn Dedication.write_tightest(self, limit: Int, paper: Extent) -> Block? {
  claim if result is some(block) { @is_written_in(block) }

  footprints = @footprints()
  var broken = List<List<Syllable>>()
  for i, line in @typed {
    invariant broken.flat_map(it => it) == @typed[..i].flat_map(it => it)

    broken.append(break_as_packed(line, try @pack(footprints[i], limit, paper)))
  }

  paragraph.write(broken, @size, @direction, limit, @is_from_right)
}

// A line of this length, with the seals that follow it, just reaches the margins.
fn Dedication.longest_limit(self, paper: Extent, needed: fn(Extent) -> Extent) -> Int {
  overflow = needed(paper).along(@direction) - paper.along(@direction)
  paper.along(@direction) - overflow
}

// This is false only if no way of breaking the lines would fit. `needed` gives the paper that's
// needed for everything, given the dedication's extent.
pub fn Dedication.might_fit(self, paper: Extent, needed: fn(Extent) -> Extent) -> Bool {
  paper.holds(needed(Extent {}))
    and @has_depth(@footprints(), @longest_limit(paper, needed), paper, needed)
}

// Lengthens the lines no more than it takes to fit the paper, or failing that uses its leeway.
pub fn Dedication.rewrap(self, paper: Extent, needed: fn(Extent) -> Extent) -> Block? {
  claim if result is some(block) {
    @is_written_in(block) and paper.holds(needed(block.area.extent()))
  }

  longest = @longest_limit(paper, needed)
  if longest <= @usual_limit and @leeway == :longer { return none }
  if longest < 0 or not @might_fit(paper, needed) { return none }
  footprints = @footprints()
  shortest = longest.partition_point(limit => not @has_depth(footprints, limit, paper, needed))
  var limits = List<Int>()
  for limit in max(shortest, @usual_limit + 1)..=longest { limits.push(limit) }
  if @leeway != :longer {
    for limit in reverse shortest..@usual_limit { limits.push(limit) }
  }

  hand = @hand()
  var tried = List<Int>()
  for limit in limits {
    // Most limits break the lines just as the last one did.
    counts = @typed.flat_map(line => wrap_evenly(line, hand, limit).map(it => it.size))
    if counts == tried { continue }
    tried = counts
    block = @write(limit)
    if paper.holds(needed(block.area.extent())) { return block }
  }

  if @leeway != :uneven { return none }
  tightest = try @write_tightest(shortest, paper)
  if paper.holds(needed(tightest.area.extent())) { tightest } else { none }
}
