import widgets/dialog
import ./choice { Choice }
import ./printout { Contents, UnequalWarning }
import ./shares { Piece }
import ./tiling
import ./wording { paper_size }

pub view PrintDialog(pieces: [Piece], contents: Contents, on.choose: Contents, on.print, on.close) {
  live guided = pieces.filter(piece => contents.has_guides_for(piece))
  live sheets = @guided.sum(piece => tiling.tiles(piece.layout.paper).size)
  live pages = @sheets + if contents.has_preview() { 1 } else { 0 }

  <dialog.Dialog aria-label="Printing" on.close={on.close()}>
    <div class="stack">
      <h2>
        if pieces is [scroll] {
          "Print for {paper_size(scroll.layout.paper)}"
        } else {
          "Print for a pair of strips"
        }
      </h2>
      <UnequalWarning/>
      <Choice
        title="Pages"
        options={[Contents.both, :preview, :guides]}
        chosen={contents}
        on.choose={on.choose(value)}
      >
        view label(option) { {option.label()} }
      </Choice>
      if pieces.size > 1 {
        <Choice
          title="Or one piece's guides"
          options={pieces.map(piece => Contents.alone(piece.role))}
          chosen={contents}
          on.choose={on.choose(value)}
        >
          view label(option) { {option.label()} }
        </Choice>
      }
      if @sheets > 0 {
        <ol>
          <li>"Print on A4 or Letter, one-sided and at 100%, and not to fit the page."</li>
          <li>"Check the 100 mm bar on a sheet with a ruler."</li>
          <li>"Trim the sheets at their dotted edges, overlap their crosses, and tape them."</li>
          <li>"Lay the good paper on the heavy outline, or keep the guide beside it."</li>
        </ol>
      }
      <div class="row">
        <button class="end" on.click={on.close()}>"Cancel"</button>
        <button class="primary" autofocus on.click={on.print()}>
          "Print {@pages.with_noun("page", "pages")}"
        </button>
      </div>
    </div>
  </dialog.Dialog>
}
