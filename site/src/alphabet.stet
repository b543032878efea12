// The page draws its own letters, from the strokes in alphabet.txt. So it knows just how far the
// ink of each one reaches, whatever fonts a device has.
import ./stroke { Point, Touch, slant }

// In hundredths of a capital's height, from the start of the baseline, with `top` above `bottom`.
pub data Bounds { left: Int, right: Int, top: Int, bottom: Int }

pub data Glyph { advance: Int, bounds: Bounds, path: Text }

const source: [u8] = embed "alphabet.txt"

pub const glyphs: Map<Char, Glyph> = read_glyphs(source.utf8_lossy())

fn read_touch(text: Str) -> Touch {
  [x, y, thickness] = text.split(',').list().filter_map(number => number.to_float()) else {
    panic("a point in alphabet.txt isn't x,y,thickness")
  }

  Touch { at: Point { x: x + y * slant, y }, thickness }
}

fn bounds_of(points: [Point]) -> Bounds {
  xs = points.map(point => point.x.floor().to_int_clamped(-999, 999)).sorted()
  ys = points.map(point => point.y.floor().to_int_clamped(-999, 999)).sorted()
  Bounds { left: xs[0], right: xs[xs.size - 1] + 1, top: ys[ys.size - 1] + 1, bottom: ys[0] }
}

fn read_glyph(line: Str) -> (Char, Glyph) {
  parts = line.split_text(" | ")
  (name, number) = parts[0].cut(' ')
  char = name.char_list().last() else panic("a line of alphabet.txt has no character")
  advance = number?.to_int() else panic("a line of alphabet.txt has no advance")
  outlines = parts[1..].map(part => stroke.outline(part.words().list().map(read_touch)))
  path = outlines.map(corners => stroke.svg_path(corners)).join("")
  (char, Glyph { advance, bounds: bounds_of(outlines.flat_map(it => it)), path })
}

fn read_glyphs(text: Str) -> Map<Char, Glyph> {
  Map.of(text.lines().filter(line => not line.is_blank() and not line.starts_with("#")), read_glyph)
}
