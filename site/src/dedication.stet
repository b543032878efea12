// Finds a length for a dedication's lines at which it fits a paper.
import ./block { Block, Syllable, scaled }
import ./geometry { Direction, Extent, Length }
import ./lines { Hand, syllable_gap }
import ./paragraph { length_of, line_gap, wrap_evenly }

// Its lines wrap at `usual_limit`, unless that doesn't fit. They may only be shorter if its
// letters are at her smallest size, and so can't shrink to fit instead.
pub data Dedication {
  typed: [List<Syllable>],
  size: Length,
  direction: Direction,
  is_from_right: Bool,
  usual_limit: Int,
  is_at_smallest: Bool,
}

pub spec fn Dedication.is_written_in(self, block: Block) -> Bool {
  block.spells(@typed.flat_map(it => it), @size)
    and block.is_at_origin()
    and block.reads_as_paragraph(@direction, @is_from_right)
}

pub fn Dedication.write(self, limit: Int) -> Block {
  claim @is_written_in(result)

  paragraph.write(@typed, @size, @direction, limit, @is_from_right)
}

fn Dedication.hand(self) -> Hand { Hand(@typed.flat_map(it => it), @size, @direction) }

// How much room a syllable takes along its line, and across it.
data Footprint { length: Length, depth: Length }

fn Dedication.footprints(self) -> List<List<Footprint>> {
  along = @hand()
  crosswise = Hand { ..along, direction: @direction.crosswise() }
  @typed.map(line => {
    line.map(it => Footprint { length: length_of(it, along), depth: length_of(it, crosswise) })
  })
}

// Whether the paper is deep enough for the best of all the ways to break lines within `limit`.
fn Dedication.has_depth(
  self,
  footprints: [List<Footprint>],
  limit: Int,
  paper: Extent,
  needed: fn(Extent) -> Extent,
) -> Bool {
  gap = scaled(syllable_gap(@direction), @size)
  between_lines = scaled(line_gap(@direction), @size)
  var depth = -between_lines
  for line in footprints {
    // `depths[n]` is the least that's taken once n of this line's syllables are written.
    var depths: List<Int> = [depth]
    for last in 0..line.size {
      var length = -gap, deepest = 0
      depth = Int.max_value()
      for first in reverse 0..=last {
        length += gap + line[first].length
        if length > limit { break }
        deepest = max(deepest, line[first].depth)
        depth = min(depth, depths[first] + between_lines + deepest)
      }

      if depth > paper.along(@direction.crosswise()) { return false }
      depths.push(depth)
    }
  }

  paper.holds(needed(Extent.running(@direction, 1, max(depth, 0))))
}

// A line of this length, with the seals that follow it, just reaches the margins.
fn Dedication.longest_limit(self, paper: Extent, needed: fn(Extent) -> Extent) -> Int {
  overflow = needed(paper).along(@direction) - paper.along(@direction)
  paper.along(@direction) - overflow
}

// This is false only if no way of breaking the lines would fit. `needed` gives the paper that's
// needed for everything, given the dedication's extent.
pub fn Dedication.might_fit(self, paper: Extent, needed: fn(Extent) -> Extent) -> Bool {
  paper.holds(needed(Extent {}))
    and @has_depth(@footprints(), @longest_limit(paper, needed), paper, needed)
}

// Lengthens the lines no more than it takes to fit the paper, or failing that shortens them.
pub fn Dedication.rewrap(self, paper: Extent, needed: fn(Extent) -> Extent) -> Block? {
  claim if result is some(block) {
    @is_written_in(block) and paper.holds(needed(block.area.extent()))
  }

  longest = @longest_limit(paper, needed)
  if longest <= @usual_limit and not @is_at_smallest { return none }
  if longest < 0 or not @might_fit(paper, needed) { return none }
  footprints = @footprints()
  shortest = longest.partition_point(limit => not @has_depth(footprints, limit, paper, needed))
  var limits = List<Int>()
  for limit in max(shortest, @usual_limit + 1)..=longest { limits.push(limit) }
  if @is_at_smallest {
    for limit in reverse shortest..@usual_limit { limits.push(limit) }
  }

  hand = @hand()
  var tried = List<Int>()
  for limit in limits {
    // Most limits break the lines just as the last one did.
    counts = @typed.flat_map(line => wrap_evenly(line, hand, limit).map(it => it.size))
    if counts == tried { continue }
    tried = counts
    block = @write(limit)
    if paper.holds(needed(block.area.extent())) { return block }
  }

  none
}
