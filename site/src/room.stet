// The room that a paper leaves for a dedication, once everything else is on it.
import ./geometry { Direction, Extent }

pub trait Room {
  paper(self) -> Extent

  // The paper that the whole scroll or strip would need, with a dedication of this extent.
  needed(self, dedication: Extent) -> Extent
}

pub fn Room.holds(self, dedication: Extent) -> Bool { @paper().holds(@needed(dedication)) }

// A line of this length, with the seals that follow it, just reaches the margins.
pub fn Room.longest_line(self, direction: Direction) -> Int {
  // A dedication as large as the paper is longer than any other part that fits, so it alone sets
  // the length that's needed. Whatever then overflows is the margins, seals and gaps at its ends,
  // and those are the same for a line of any length.
  ends = @needed(@paper()).along(direction) - @paper().along(direction)
  @paper().along(direction) - ends
}
