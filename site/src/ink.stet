// Draws syllables in the brush alphabet, and the spaces for seals.
import ./alphabet { glyphs }
import ./arrangement { Parts }
import ./block { Cell }
import ./brush
import ./geometry { Area }

view Letters(syllable: Str) {
  for i, sign in brush.signs(syllable) key i {
    match sign.form {
      :brushed(char) => <path transform="translate({sign.x} {-sign.y})" d={glyphs[char].path}/>
      :typeset(text, face) => <text
        x={sign.x}
        font-size={face.font_size}
        textLength={face.width}
        lengthAdjust="spacingAndGlyphs"
      >
        {text}
      </text>
    }
  }
}

// Each syllable stands on its cell's baseline, in the middle of the cell.
pub view Ink(cells: [Cell]) {
  <g>
    for i, cell in cells key i {
      scale = F64(cell.size) / 100.0
      left = F64(cell.area.x) + (F64(cell.area.width) - F64(cell.syllable.width) * scale) / 2.0
      <g
        class="ink"
        aria-label={cell.syllable.text}
        transform="translate({left} {cell.area.y + cell.baseline}) scale({scale})"
      >
        <Letters syllable={cell.syllable.text}/>
      </g>
    }
  </g>
}

// The line is drawn just inside each space, so that it can't stray into a margin.
view SealSpace(name: Str, area: Area, is_round: Bool) {
  if area.extent().is_empty() { return }
  <g class="seal" aria-label={name}>
    for inset in [0.5, 2.0] key inset.to_fixed(1) {
      (width, height) = (F64(area.width) - 2.0 * inset, F64(area.height) - 2.0 * inset)
      if width <= 0.0 { continue }
      <rect
        x={F64(area.x) + inset}
        y={F64(area.y) + inset}
        width={width}
        height={height}
        rx={if is_round { width / 2.0 } else { 0.8 }}
      />
    }
  </g>
}

pub view SealSpaces(areas: Parts<Area>) {
  <SealSpace name="Opening seal" area={areas.opening} is_round={true}/>
  <SealSpace name="Name seal" area={areas.name} is_round={false}/>
  <SealSpace name="Studio seal" area={areas.studio} is_round={true}/>
}

pub view Outlines(areas: [Area], ...g) {
  <g ...>
    for i, area in areas key i {
      <rect x={area.x} y={area.y} width={area.width} height={area.height}/>
    }
  </g>
}
