// Finds a length for a dedication's lines at which it fits a paper.
import ./block { Block, Syllable, scaled }
import ./geometry { Direction, Extent, Length }
import ./lines { Hand, syllable_gap }
import ./paragraph { length_of, line_gap, wrap_evenly }
import ./room { Room }

// However small the rest is, a dedication's lines may be this many times its letter size.
pub const dedication_measure = 12

// What may be done to lines that don't fit as they usually wrap. Each case allows those before it.
pub type Leeway = longer | shorter | uneven

// Letters that can't shrink to fit may have shorter lines instead. If nothing else can shrink
// either, any breaks are better than refusing the paper.
pub table leeway(can_letters_shrink: Bool, can_rest_shrink: Bool) -> Leeway {
  true  | _     => :longer
  false | true  => :shorter
  false | false => :uneven
}

pub data Dedication {
  typed: [List<Syllable>],
  size: Length,
  direction: Direction,
  is_from_right: Bool,
  usual_limit: Int,
  leeway: Leeway,
}

pub spec fn Dedication.is_written_in(self, block: Block) -> Bool {
  block.spells(@typed.flat_map(it => it), @size)
    and block.is_at_origin()
    and block.reads_as_paragraph(@direction, @is_from_right)
}

pub fn Dedication.write(self, limit: Int) -> Block {
  claim @is_written_in(result)

  paragraph.write(@typed, @size, @direction, limit, @is_from_right)
}

pub fn Dedication.write_as_usual(self) -> Block { @write(@usual_limit) }

fn Dedication.hand(self) -> Hand { Hand(@typed.flat_map(it => it), @size, @direction) }

// How much room a syllable takes along its line, and across it.
data Footprint { length: Length, depth: Length }

fn Dedication.footprints(self) -> List<List<Footprint>> {
  along = @hand()
  crosswise = Hand { ..along, direction: @direction.crosswise() }
  @typed.map(line => {
    line.map(it => Footprint { length: length_of(it, along), depth: length_of(it, crosswise) })
  })
}

// The least depth for some syllables, with a gap after each line, and where their last line starts.
data Packing { depth: Int, last_start: Int }

// Tries all the ways to break a typed line within `limit`. Item n is the best for its first n
// syllables. It gives up once that's too deep for the paper.
fn Dedication.pack(self, line: [Footprint], limit: Int, paper: Extent) -> List<Packing>? {
  gap = scaled(syllable_gap(@direction), @size)
  between_lines = scaled(line_gap(@direction), @size)
  var packings: List<Packing> = [Packing { depth: 0, last_start: 0 }]
  for last in 0..line.size {
    var length = -gap, deepest = 0, least = Int.max_value(), last_start = last
    for first in reverse 0..=last {
      length += gap + line[first].length
      if length > limit { break }
      deepest = max(deepest, line[first].depth)
      depth = packings[first].depth + deepest + between_lines
      if depth < least { (least, last_start) = (depth, first) }
    }

    if least - between_lines > paper.along(@direction.crosswise()) { return none }
    packings.push(Packing { depth: least, last_start })
  }

  packings
}

fn break_as_packed(line: [Syllable], packings: [Packing]) -> List<List<Syllable>> {
  claim result.flat_map(it => it) == line

  var broken = List<List<Syllable>>(), end = line.size
  while end > 0 {
    invariant 0 <= end <= line.size and broken.flat_map(it => it) == line[end..]

    start = packings[end].last_start
    broken.insert(0, line[start..end])
    end = start
  }

  broken
}

// Whether the paper is deep enough for the tightest lines within `limit`.
fn Dedication.has_depth(self, footprints: [List<Footprint>], limit: Int, room: any Room) -> Bool {
  var depth = -scaled(line_gap(@direction), @size)
  for line in footprints {
    packings = @pack(line, limit, room.paper()) else return false
    depth += packings[line.size].depth
  }

  room.holds(Extent.running(@direction, 1, max(depth, 0)))
}

// This is false only if no way of breaking the lines would fit.
pub fn Dedication.might_fit(self, room: any Room) -> Bool {
  room.holds(Extent {}) and @has_depth(@footprints(), room.longest_line(@direction), room)
}

// The limits on a line's length that are worth trying. Longer lines would cross the margins, and
// shorter ones would be too many for the paper, however they were broken.
data Limits { shortest: Int, longest: Int }

fn Dedication.limits_in(self, room: any Room) -> Limits? {
  longest = room.longest_line(@direction)

  // Finding the shortest is slow, so it's skipped if the lines may only grow, and can't.
  if @leeway == :longer and longest <= @usual_limit { return none }

  // No limit will do if the seals alone cross the margins, or the longest lines are still too many.
  if longest < 0 or not @might_fit(room) { return none }
  footprints = @footprints()
  Limits { shortest: longest.partition_point(it => not @has_depth(footprints, it, room)), longest }
}

pub spec fn Dedication.is_fitted_in(self, block: Block, room: any Room) -> Bool {
  extent = block.area.extent()
  @is_written_in(block)
    and room.needed(extent) returns _
    and room.paper().holds(room.needed(extent))
}

// Writes even lines, within the first of these limits at which they fit.
fn Dedication.write_first_to_fit(self, limits: [Int], room: any Room) -> Block? {
  claim if result is some(block) { @is_fitted_in(block, room) }

  hand = @hand()
  var tried = List<Int>()
  for limit in limits {
    // Most limits break the lines just as the last one did.
    counts = @typed.flat_map(line => wrap_evenly(line, hand, limit).map(it => it.size))
    if counts == tried { continue }
    tried = counts
    block = @write(limit)
    if room.holds(block.area.extent()) { return block }
  }

  none
}

// The lines are lengthened no more than it takes.
fn Dedication.write_longer(self, limits: Limits, room: any Room) -> Block? {
  var rising = List<Int>()
  for limit in max(limits.shortest, @usual_limit + 1)..=limits.longest { rising.push(limit) }
  @write_first_to_fit(rising, room)
}

// The lines are shortened no more than it takes.
fn Dedication.write_shorter(self, limits: Limits, room: any Room) -> Block? {
  var falling = List<Int>()
  for limit in reverse limits.shortest..@usual_limit { falling.push(limit) }
  @write_first_to_fit(falling, room)
}

// A column is as wide as its widest syllable, so uneven columns can be narrower than even ones.
fn Dedication.write_uneven(self, limits: Limits, room: any Room) -> Block? {
  claim if result is some(block) { @is_fitted_in(block, room) }

  footprints = @footprints()
  var broken = List<List<Syllable>>()
  for i, line in @typed {
    invariant broken.flat_map(it => it) == @typed[..i].flat_map(it => it)

    broken.append(break_as_packed(line, try @pack(footprints[i], limits.shortest, room.paper())))
  }

  block = paragraph.write(broken, @size, @direction, limits.shortest, @is_from_right)
  if room.holds(block.area.extent()) { block } else { none }
}

// For when the usual lines don't fit. Each other way to break them is tried, as far as its leeway
// goes.
pub fn Dedication.rewrap(self, room: any Room) -> Block? {
  claim if result is some(block) { @is_fitted_in(block, room) }

  limits = try @limits_in(room)
  match @leeway {
    :longer => @write_longer(limits, room)
    :shorter => @write_longer(limits, room) else @write_shorter(limits, room)
    :uneven =>
      @write_longer(limits, room) else @write_shorter(limits, room) else @write_uneven(limits, room)
  }
}
