// What goes to the printer. It's always in the page, so the browser's own Print command works too.
import ./block { Syllable }
import ./couplet
import ./desk
import ./geometry { Area }
import ./guide { Guide, SheetMap }
import ./labels { Labels, printed_room }
import ./scroll { Scroll }
import ./shares { Piece, Role }
import ./sheets { GuideSheet, sheets_for }
import ./tiling { overlap, window }
import ./wording { caption, piece_and_paper, unequal_counts }

// `alone` is the guides of one piece, and nothing else.
pub type Contents = both | preview | guides | alone(Role)

pub table Contents.label(self) -> Str {
  :both        => "Both"
  :preview     => "Preview only"
  :guides      => "Guides only"
  :alone(role) => role.label
}

pub fn Contents.has_preview(self) -> Bool { self is :both | :preview }

pub fn Contents.has_guides_for(self, piece: Piece) -> Bool {
  self is :both | :guides or self == :alone(piece.role)
}

pub view UnequalWarning() {
  if couplet.balance(desk.first_line, desk.second_line) is :unequal(first, second) {
    <p class="alert warning">{unequal_counts(first, second)}</p>
  }
}

// A browser can wrap this between any two syllables, and nowhere else.
view Line(syllables: [Syllable]) {
  for i, syllable in syllables key i {
    if i > 0 { " " }
    <span class="syllable">{syllable.text}</span>
  }
}

view PreviewPage(pieces: [Piece]) {
  script = desk.script
  room = printed_room(pieces)

  <section class="page preview">
    <Scroll pieces={pieces} design={desk.current}/>
    <div>
      <h2 lang="vi"><Line syllables={script.word}/></h2>
      <p class="first" lang="vi"><Line syllables={script.first}/></p>
      <p lang="vi"><Line syllables={script.second}/></p>
      <p class="dedication" lang="vi">
        for i, line in script.dedication key i {
          if i > 0 { <br/> }
          <Line syllables={line}/>
        }
      </p>
      for piece in pieces { <small>{caption(piece)}</small> }
      <UnequalWarning/>
    </div>
    <div style.width="{room.width}mm" style.height="{room.height}mm">
      <SheetMap pieces={pieces} design={desk.current} labels={Labels.in_print(pieces)}/>
    </div>
  </section>
}

view Cross(x: Int, y: Int) {
  <g class="cross" stroke="black" transform="translate({x} {y})">
    <circle r="2.5"/><path d="M-4 0h8M0 -4v8"/>
  </g>
}

// Each cross is in the middle of an overlap, so a neighbour has it at the same spot of the guide.
view Crosses(area: Area) {
  for x in [area.x + overlap / 2, area.right() - overlap / 2] {
    for y in [area.y + overlap / 2, area.bottom() - overlap / 2] { <Cross x={x} y={y}/> }
  }
}

view GuidePage(piece: Piece, sheet: GuideSheet) {
  tile = sheet.tile
  area = tile.area()

  <section class="page sheet">
    <p>
      <strong>{tile.name()}</strong>
      " Row {tile.row + 1}, column {tile.column + 1} · {piece_and_paper(piece)}"
    </p>
    <svg
      class="guide"
      width="{window.width}mm"
      height="{window.height}mm"
      viewBox="{area.x} {area.y} {area.width} {area.height}"
    >
      <Guide layout={piece.layout} margins={desk.current.margins} cells={sheet.cells}/>
      <Crosses area={area}/>
    </svg>
    <p class="ruler">"At full size, this bar is 100 mm long."</p>
  </section>
}

pub view Printout(contents: Contents) {
  <div class="printout">
    if not desk.pieces.is_empty() {
      if contents.has_preview() { <PreviewPage pieces={desk.pieces}/> }
      for piece in desk.pieces {
        if not contents.has_guides_for(piece) { continue }
        for sheet in sheets_for(piece.layout) key sheet.tile.name() {
          <GuidePage piece={piece} sheet={sheet}/>
        }
      }
    } else {
      <p>"There's no scroll to print yet."</p>
    }
  </div>
}
