// Every length is in whole millimetres, so that it can be found again with a ruler.

pub type Length = Int where it >= 0

pub table Direction | label: Str {
  across            | "Across"
  downward          | "Downward"
}

pub table Direction.crosswise(self) -> Direction {
  :across   => :downward
  :downward => :across
}

pub data Extent { width: Length = 0, height: Length = 0 }

// `x` and `y` are measured from the left and the top.
pub data Area { x: Length = 0, y: Length = 0, width: Length = 0, height: Length = 0 }

// This is `length` along the direction, and `depth` across it.
pub fn Extent.running(direction: Direction, length: Length, depth: Length) -> Extent {
  match direction {
    :across => Extent { width: length, height: depth }
    :downward => Extent { width: depth, height: length }
  }
}

pub fn Extent.along(self, direction: Direction) -> Length {
  if direction == :across { @width } else { @height }
}

pub fn Extent.is_empty(self) -> Bool { @width == 0 or @height == 0 }

pub fn Extent.holds(self, other: Extent) -> Bool {
  other.width <= @width and other.height <= @height
}

pub fn Extent.at(self, x: Length, y: Length) -> Area {
  Area { x, y, width: @width, height: @height }
}

pub fn Area.right(self) -> Length { @x + @width }
pub fn Area.bottom(self) -> Length { @y + @height }
pub fn Area.extent(self) -> Extent { Extent { width: @width, height: @height } }

pub fn Area.moved(self, right: Length, down: Length) -> Area {
  Area { ..self, x: @x + right, y: @y + down }
}

// The smallest area that holds both.
pub fn Area.spanning(self, other: Area) -> Area {
  (x, y) = (min(@x, other.x), min(@y, other.y))
  Area { x, y, width: max(@right(), other.right()) - x, height: max(@bottom(), other.bottom()) - y }
}

// Where this area would be if `frame` were flipped from left to right.
pub fn Area.mirrored(self, frame: Area) -> Area {
  proved require frame.holds(self)

  Area { ..self, x: frame.x + frame.right() - @right() }
}

pub spec fn Area.holds(self, other: Area) -> Bool {
  @x <= other.x
    and other.x + other.width <= @x + @width
    and @y <= other.y
    and other.y + other.height <= @y + @height
}

pub spec fn Area.is_clear_of(self, other: Area) -> Bool {
  @x + @width <= other.x
    or other.x + other.width <= @x
    or @y + @height <= other.y
    or other.y + other.height <= @y
}

// `next` is further along the same line: level with this and to its right, or straight below it.
pub spec fn Area.leads_to(self, next: Area, direction: Direction) -> Bool {
  match direction {
    :across => @y == next.y and @height == next.height and @x + @width <= next.x
    :downward => @x == next.x and @width == next.width and @y + @height <= next.y
  }
}

// Lines across are read from the top, and columns from the side that she chose.
pub spec fn Area.is_a_line_before(
  self,
  next: Area,
  direction: Direction,
  is_from_right: Bool,
) -> Bool {
  match direction {
    :across => @y + @height <= next.y
    :downward if is_from_right => next.x + next.width <= @x
    :downward => @x + @width <= next.x
  }
}

pub fn Area.overlaps(self, other: Area) -> Bool {
  claim result == not @is_clear_of(other)

  other.x < @right() and @x < other.right() and other.y < @bottom() and @y < other.bottom()
}

pub data Joined { extent: Extent, first: Area, second: Area }

// Puts `second` after `first`, on one centre line. There's no gap if either is empty.
pub fn join(first: Extent, second: Extent, direction: Direction, gap: Length) -> Joined {
  claim result.first.extent() == first and result.second.extent() == second
  claim result.extent.at(0, 0).holds(result.first) and result.extent.at(0, 0).holds(result.second)
  claim result.first.is_clear_of(result.second)

  start = first.along(direction) + if first.is_empty() or second.is_empty() { 0 } else { gap }
  (width, height) = (max(first.width, second.width), max(first.height, second.height))
  match direction {
    :across => Joined {
      extent: Extent { width: start + second.width, height },
      first: first.at(0, (height - first.height) / 2),
      second: second.at(start, (height - second.height) / 2),
    }
    :downward => Joined {
      extent: Extent { width, height: start + second.height },
      first: first.at((width - first.width) / 2, 0),
      second: second.at((width - second.width) / 2, start),
    }
  }
}
