// Says what each paper is for, and shares a script out among the pieces.
//
// Three types lead from what she asks for to the sheets that she writes on:
//
//   Format, which is saved   Purpose, one for each list of papers   Role, one for each sheet
//   scroll                   scroll                                 scroll
//   strips                   strips                                 first_strip and second_strip
//                            headpiece, if there's a main word      headpiece
//
// Until there's a couplet, the format of strips leads to a scroll too.
import ./arrangement { Style }
import ./layout { Layout }
import ./script { Script, Seals }

// What a paper is chosen for.
pub type Purpose = scroll | strips | headpiece

// What a paper has to hold. A pair is fitted from the whole script, and each strip takes its share.
pub fn Purpose.share_of(self, script: Script) -> Script {
  claim result == (if self == :headpiece { Role.headpiece } else { Role.scroll }).share_of(script)

  if self == :headpiece { headpiece(script) } else { script }
}

pub table Role | label: Str {
  scroll       | "Scroll"
  first_strip  | "First strip"
  second_strip | "Second strip"
  headpiece    | "Headpiece"
}

// One sheet of good paper, and what goes on it.
pub data Piece { key role: Role, layout: Layout }

// What goes on a piece. This checks `Purpose.share_of` and the pieces, so it's kept apart from
// them.
pub spec fn Role.share_of(self, script: Script) -> Script {
  match self {
    :scroll => script
    :first_strip => first_strip(script)
    :second_strip => second_strip(script)
    :headpiece => headpiece(script)
  }
}

// How many of the dedication's lines go on the first strip.
fn opening_lines(script: Script) -> Int {
  if script.dedication.size > 1 { 1 } else { 0 }
}

fn strip_style(script: Script) -> Style {
  Style { couplet: :downward, dedication: :downward, is_from_right: script.style.is_from_right }
}

// Each piece has a script of its own, with just its share of the whole.
pub fn first_strip(script: Script) -> Script {
  Script {
    first: script.first,
    dedication: script.dedication[..opening_lines(script)],
    seals: Seals { opening: script.seals.opening },
    style: strip_style(script),
    smallest: script.smallest,
    largest: script.largest,
  }
}

pub fn second_strip(script: Script) -> Script {
  Script {
    second: script.second,
    dedication: script.dedication[opening_lines(script)..],
    seals: Seals { name: script.seals.name, studio: script.seals.studio },
    style: strip_style(script),
    smallest: script.smallest,
    largest: script.largest,
  }
}

fn headpiece(script: Script) -> Script {
  Script {
    word: script.word,
    style: Style { word: script.style.word },
    smallest: script.smallest,
    largest: script.largest,
  }
}
