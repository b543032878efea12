// Decides where each part of a scroll goes, knowing only how large the parts are.
import ./geometry { Area, Direction, Extent, Length, join }

// Where the main word goes in relation to the couplet.
pub table Arrangement | label: Str {
  above               | "Above"
  between             | "Between"
  beside              | "Beside"
}

// How many times the size of the couplet's letters the main word's are.
pub type Emphasis = Int where 2 <= it <= 8

pub data Style {
  arrangement: Arrangement = :above,
  word: Direction = :across,
  couplet: Direction = :downward,
  dedication: Direction = :across,
  is_from_right: Bool = false,
  emphasis: Emphasis = 5,
}

pub data Parts<T> { word: T, first: T, second: T, dedication: T, opening: T, name: T, studio: T }

// `unit` is the couplet's letter size, and `air` is spare paper to add to the gaps each way.
pub data Spacing { unit: Length, air: Extent = Extent {} }

fn Spacing.wide(self, direction: Direction) -> Length { @unit + @air.along(direction) }
fn Spacing.narrow(self, direction: Direction) -> Length { @wide(direction) / 3 + 2 }

pub spec fn are_apart_in(areas: [Area], frame: Area) -> Bool {
  every i, area in areas {
    frame.holds(area) and every earlier in 0..i { areas[earlier].is_clear_of(area) }
  }
}

// Columns start at the same height, and lines across at the same distance from the left.
pub spec fn are_level(a: Area, b: Area, direction: Direction) -> Bool {
  a.width == b.width
    and a.height == b.height
    and if direction == :across { a.x == b.x } else { a.y == b.y }
}

pub fn within(area: Area, frame: Area) -> Area { area.moved(frame.x, frame.y) }

data Body { extent: Extent, word: Area, first: Area, second: Area }

fn arrange_body(sizes: Parts<Extent>, style: Style, spacing: Spacing) -> Body {
  claim result.word.extent() == sizes.word
  claim result.first.extent() == sizes.first and result.second.extent() == sizes.second
  claim are_apart_in([result.word, result.first, result.second], result.extent.at(0, 0))
  claim if sizes.first == sizes.second { are_level(result.first, result.second, style.couplet) }
  claim result.first.is_a_line_before(result.second, style.couplet, false)

  crosswise = style.couplet.crosswise()
  if style.arrangement == :between {
    half = join(sizes.first, sizes.word, crosswise, spacing.wide(crosswise))
    whole = join(half.extent, sizes.second, crosswise, spacing.wide(crosswise))
    (first, word) = (within(half.first, whole.first), within(half.second, whole.first))
    return Body { extent: whole.extent, word, first, second: whole.second }
  }

  // Columns stand well apart, or each pair of syllables would read across as a phrase.
  line_gap = match style.couplet {
    :across => spacing.narrow(crosswise)
    :downward => spacing.wide(crosswise) + spacing.unit
  }

  couplet = join(sizes.first, sizes.second, crosswise, line_gap)
  direction = if style.arrangement == :above { Direction.downward } else { Direction.across }
  whole = join(sizes.word, couplet.extent, direction, spacing.wide(direction))
  (first, second) = (within(couplet.first, whole.second), within(couplet.second, whole.second))
  Body { extent: whole.extent, word: whole.first, first, second }
}

pub data Signature { extent: Extent, dedication: Area, name: Area, studio: Area }

// The seals follow the dedication, in the direction that it's written.
pub fn arrange_signature(
  sizes: Parts<Extent>,
  direction: Direction,
  spacing: Spacing,
) -> Signature {
  claim result.dedication.extent() == sizes.dedication
  claim result.name.extent() == sizes.name and result.studio.extent() == sizes.studio
  claim are_apart_in([result.dedication, result.name, result.studio], result.extent.at(0, 0))

  seals = join(sizes.name, sizes.studio, direction, sizes.name.width / 3)
  whole = join(sizes.dedication, seals.extent, direction, spacing.unit / 2)
  (name, studio) = (within(seals.first, whole.second), within(seals.second, whole.second))
  Signature { extent: whole.extent, dedication: whole.first, name, studio }
}

data Corners { extent: Extent, opening: Area, body: Area, signature: Area }

// The opening seal and the signature balance each other from opposite corners. Neither pushes the
// body off the centre line.
fn arrange_corners(
  opening: Extent,
  body: Extent,
  signature: Extent,
  direction: Direction,
  spacing: Spacing,
) -> Corners {
  claim result.opening.extent() == opening and result.signature.extent() == signature
  claim result.body.extent() == body
  claim are_apart_in([result.opening, result.body, result.signature], result.extent.at(0, 0))
  claim result.body.x == (result.extent.width - body.width) / 2

  axis = direction.crosswise()
  lead = opening.along(axis) + if opening.is_empty() { 0 } else { spacing.narrow(axis) }
  trail = signature.along(axis) + if signature.is_empty() { 0 } else { spacing.wide(axis) }
  (width, height) = match direction {
    :across => (max(body.width, max(opening.width, signature.width)), lead + body.height + trail)
    :downward =>
      (body.width + 2 * max(lead, trail), max(body.height, max(opening.height, signature.height)))
  }

  top = if direction == :across { lead } else { (height - body.height) / 2 }
  Corners {
    extent: Extent { width, height },
    opening: opening.at(0, 0),
    body: body.at((width - body.width) / 2, top),
    signature: signature.at(width - signature.width, height - signature.height),
  }
}

fn as_read(area: Area, whole: Extent, style: Style) -> Area {
  proved require whole.at(0, 0).holds(area)

  if style.is_from_right { area.mirrored(whole.at(0, 0)) } else { area }
}

pub data Plan { extent: Extent, areas: Parts<Area> }

pub fn Plan.areas_from(self, left: Length, top: Length) -> Parts<Area> {
  Parts {
    word: @areas.word.moved(left, top),
    first: @areas.first.moved(left, top),
    second: @areas.second.moved(left, top),
    dedication: @areas.dedication.moved(left, top),
    opening: @areas.opening.moved(left, top),
    name: @areas.name.moved(left, top),
    studio: @areas.studio.moved(left, top),
  }
}

pub spec fn listed<T>(parts: Parts<T>) -> [T] {
  [parts.word, parts.first, parts.second, parts.dedication, parts.opening, parts.name, parts.studio]
}

pub fn arrange(sizes: Parts<Extent>, style: Style, spacing: Spacing) -> Plan {
  claim every i, area in listed(result.areas) { area.extent() == listed(sizes)[i] }
  claim are_apart_in(listed(result.areas), result.extent.at(0, 0))
  claim result.areas.first.is_a_line_before(result.areas.second, style.couplet, style.is_from_right)
  claim if sizes.first == sizes.second {
    are_level(result.areas.first, result.areas.second, style.couplet)
  }

  body = arrange_body(sizes, style, spacing)
  signature = arrange_signature(sizes, style.dedication, spacing)
  corners = arrange_corners(sizes.opening, body.extent, signature.extent, style.dedication, spacing)
  extent = corners.extent
  signed = as_read(corners.signature, extent, style)
  areas = Parts {
    word: as_read(within(body.word, corners.body), extent, style),
    first: as_read(within(body.first, corners.body), extent, style),
    second: as_read(within(body.second, corners.body), extent, style),
    dedication: within(signature.dedication, signed),
    opening: as_read(corners.opening, extent, style),
    name: within(signature.name, signed),
    studio: within(signature.studio, signed),
  }

  Plan { extent, areas }
}

// Each way, air widens at most four gaps.
pub proof fn air_adds_little(sizes: Parts<Extent>, style: Style, unit: Length, air: Extent) {
  spec tight = arrange(sizes, style, Spacing { unit }).extent
  spec airy = arrange(sizes, style, Spacing { unit, air }).extent
  claim airy.width <= tight.width + 4 * air.width and airy.height <= tight.height + 4 * air.height
}
