// Cuts typed lines into syllables, and measures the ink of each.
import unicode
import ./block { Syllable }
import ./brush { signs }
import ./sign { Sign }
import ./syllables { are_syllables_of }

spec fn covers(syllable: Syllable, sign: Sign) -> Bool {
  ink = sign.form.bounds()
  0 <= sign.x + ink.left
    and sign.x + ink.right <= syllable.width
    and -syllable.drop <= sign.y + ink.bottom
    and sign.y + ink.top <= syllable.rise
}

// A syllable's measurements cover each sign that's drawn for it.
pub spec fn is_measured(syllable: Syllable) -> Bool {
  opaque
  signs(syllable.text) returns _ and every sign in signs(syllable.text) {
    sign.form.bounds() returns _ and covers(syllable, sign)
  }
}

fn measure(text: Str) -> Syllable {
  claim result.text == text and is_measured(result)

  var syllable = Syllable { text, width: 1, rise: 1, drop: 0 }
  for sign in signs(text) {
    bounds = sign.bounds()
    syllable.width = max(syllable.width, bounds.right)
    syllable.rise = max(syllable.rise, bounds.top)
    syllable.drop = max(syllable.drop, -bounds.bottom)
  }

  syllable
}

pub spec fn is_line_of(line: [Syllable], typed: Str) -> Bool {
  opaque
  are_syllables_of(line.map(syllable => syllable.text), typed)
    and every syllable in line { is_measured(syllable) }
}

pub fn measure_line(text: Str) -> List<Syllable> {
  claim is_line_of(result, text)

  syllables.split(text).map(it => measure(it))
}

pub spec fn are_lines_of(lines: [List<Syllable>], typed: Str) -> Bool {
  written = typed.lines().filter(line => not unicode.trim(line).is_empty())
  lines.size == written.size and every i, line in lines { is_line_of(line, written[i]) }
}

// Blank lines are left out.
pub fn measure_lines(text: Str) -> List<List<Syllable>> {
  claim are_lines_of(result, text)

  text.lines().filter(line => not unicode.trim(line).is_empty()).map(measure_line)
}
