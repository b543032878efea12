// Shares a script out among the two strips and the headpiece.
import ./arrangement { Style }
import ./script { Script, Seals }

// How many of the dedication's lines go on the first strip.
fn opening_lines(script: Script) -> Int {
  if script.dedication.size > 1 { 1 } else { 0 }
}

fn strip_style(script: Script) -> Style {
  Style { couplet: :downward, dedication: :downward, is_from_right: script.style.is_from_right }
}

// Each piece has a script of its own, with just its share of the whole.
pub fn first_strip(script: Script) -> Script {
  Script {
    first: script.first,
    dedication: script.dedication[..opening_lines(script)],
    seals: Seals { opening: script.seals.opening },
    style: strip_style(script),
    smallest: script.smallest,
    largest: script.largest,
  }
}

pub fn second_strip(script: Script) -> Script {
  Script {
    second: script.second,
    dedication: script.dedication[opening_lines(script)..],
    seals: Seals { name: script.seals.name, studio: script.seals.studio },
    style: strip_style(script),
    smallest: script.smallest,
    largest: script.largest,
  }
}

pub fn headpiece(script: Script) -> Script {
  Script {
    word: script.word,
    style: Style { word: script.style.word },
    smallest: script.smallest,
    largest: script.largest,
  }
}
