// A sign is one shape to draw, such as a letter or an accent, with its place in a syllable.
import unicode
import ./accents { is_tone_mark }
import ./alphabet { Bounds, glyphs }

// The size of type for a character, and the room that's left for it. A font's capitals are about
// two thirds of its size, so they need larger type to match the brushed ones.
pub table Face | font_size: Int | width: Int | top: Int | bottom: Int {
  narrow       | 100            | 56         | 100      | -26
  wide         | 100            | 100        | 100      | -26
  capital      | 155            | 88         | 170      | -40
}

pub fn face_for(grapheme: Str) -> Face {
  if grapheme.char_list().any(unicode.is_upper) { return :capital }
  if unicode.display_width(grapheme) > 1 { :wide } else { :narrow }
}

// What the alphabet lacks, such as a Hán character, is set in the device's type.
pub type Form = brushed(Char) | typeset(text: Text, face: Face)

// `y` goes up from the baseline.
pub data Sign { form: Form, x: Int, y: Int = 0 }

pub fn Form.bounds(self) -> Bounds {
  match self {
    :brushed(char) => glyphs[char].bounds
    :typeset(_, face) => Bounds { left: 0, right: face.width, top: face.top, bottom: face.bottom }
  }
}

fn Sign.placed(self, own: Bounds) -> Bounds {
  Bounds { left: own.left + @x, right: own.right + @x, top: own.top + @y, bottom: own.bottom + @y }
}

pub fn Sign.bounds(self) -> Bounds { @placed(@form.bounds()) }

pub fn Sign.bands(self) -> List<Bounds> {
  :brushed(char) = @form else return [@bounds()]
  glyphs[char].bands.map(band => @placed(band))
}

pub fn Sign.is_tone(self) -> Bool { @form is :brushed(char) and is_tone_mark(char) }
