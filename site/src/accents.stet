// The accents of Vietnamese, as the combining characters that follow a letter.

// These five mark a tone. A syllable with none of them has the sixth.
pub const grave = '\u{300}'
const acute = '\u{301}'
const tilde = '\u{303}'
const hook_above = '\u{309}'
pub const dot_below = '\u{323}'

// This makes ơ and ư.
pub const horn = '\u{31b}'

pub fn is_tone_mark(char: Char) -> Bool {
  char == grave or char == acute or char == tilde or char == hook_above or char == dot_below
}

pub fn is_above(accent: Char) -> Bool { accent != horn and accent != dot_below }
