// The page draws its own letters, from the strokes in alphabet.txt. So it knows just how far the
// ink of each one reaches, whatever fonts a device has.
import ./stroke { Point, Touch, slant }

// In hundredths of a capital's height, from the start of the baseline, with `top` above `bottom`.
pub data Bounds { left: Int, right: Int, top: Int, bottom: Int }

// `bands` are a stack of low boxes around the ink, which follow its slant and its overhangs.
pub data Glyph { advance: Int, bounds: Bounds, bands: List<Bounds>, path: Text }

const band_height = 8

const source: [u8] = embed "alphabet.txt"

pub const glyphs: Map<Char, Glyph> = read_glyphs(source.utf8_lossy())

fn read_touch(text: Str) -> Touch {
  [x, y, thickness] = text.split(',').list().filter_map(number => number.to_float()) else {
    panic("a point in alphabet.txt isn't x,y,thickness")
  }

  Touch { at: Point { x: x + y * slant, y }, thickness }
}

fn bounds_of(points: [Point]) -> Bounds {
  xs = points.map(point => point.x.floor().to_int_clamped(-999, 999)).sorted()
  ys = points.map(point => point.y.floor().to_int_clamped(-999, 999)).sorted()
  Bounds { left: xs[0], right: xs[xs.size - 1] + 1, top: ys[ys.size - 1] + 1, bottom: ys[0] }
}

// Each corner is drawn as a curve, which stays inside the box that's given for it here.
fn curve_boxes(corners: [Point]) -> List<Bounds> {
  List.filled_by(corners.size, i => {
    (corner, before, after) =
      (corners[i], corners[(i - 1).floor_mod(corners.size)], corners[(i + 1) % corners.size])
    bounds_of([corner.toward(before, 0.5), corner, corner.toward(after, 0.5)])
  })
}

fn bands_of(boxes: [Bounds], whole: Bounds) -> List<Bounds> {
  var bands = List<Bounds>()
  for bottom in whole.bottom..whole.top by band_height {
    top = min(bottom + band_height, whole.top)
    crossing = boxes.filter(box => box.bottom < top and bottom < box.top)
    left = crossing.map(box => box.left).min() else continue
    right = crossing.map(box => box.right).max() else continue
    bands.push(Bounds { left, right, top, bottom })
  }

  bands
}

fn read_glyph(line: Str) -> (Char, Glyph) {
  parts = line.split_text(" | ")
  (name, number) = parts[0].cut(' ')
  char = name.char_list().last() else panic("a line of alphabet.txt has no character")
  advance = number?.to_int() else panic("a line of alphabet.txt has no advance")
  outlines = parts[1..].map(part => stroke.outline(part.words().list().map(read_touch)))
  path = outlines.map(corners => stroke.svg_path(corners)).join("")
  bounds = bounds_of(outlines.flat_map(it => it))
  bands = bands_of(outlines.flat_map(corners => curve_boxes(corners)), bounds)
  (char, Glyph { advance, bounds, bands, path })
}

fn read_glyphs(text: Str) -> Map<Char, Glyph> {
  Map.of(text.lines().filter(line => not line.is_blank() and not line.starts_with("#")), read_glyph)
}
