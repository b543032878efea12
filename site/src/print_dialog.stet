import widgets/dialog
import ./choice { Choice }
import ./printout { Contents, UnequalWarning }
import ./proposal { Piece }
import ./tiling
import ./wording { paper_size }

pub view PrintDialog(pieces: [Piece], edit contents: Contents, on.print, on.close) {
  live sheets = if @contents.has_guides { pieces.sum(it => tiling.tiles(it.layout.paper).size) } else { 0 }
  live pages = @sheets + if @contents.has_preview { 1 } else { 0 }

  <dialog.Dialog aria-label="Printing" on.close={on.close()}>
    <div class="stack">
      <h2>
        if pieces is [scroll] { "Print for {paper_size(scroll.layout.paper)}" } else { "Print for a pair of strips" }
      </h2>
      <UnequalWarning/>
      <Choice title="Pages" options={Contents.all} chosen={@contents} on.choose={@contents = value}>
        view label(option) { {option.label} }
      </Choice>
      if @contents.has_guides {
        <ol>
          <li>"Print on A4 or Letter, one-sided and at 100%, and not to fit the page."</li>
          <li>"Check the 100 mm bar on a sheet with a ruler."</li>
          <li>"Trim the sheets at their dotted edges, overlap their crosses, and tape them."</li>
          <li>"Lay the good paper on the heavy outline, or keep the guide beside it."</li>
        </ol>
      }
      <div class="row">
        <button class="end" on.click={on.close()}>"Cancel"</button>
        <button class="primary" autofocus on.click={on.print()}>
          "Print {@pages.with_noun("page", "pages")}"
        </button>
      </div>
    </div>
  </dialog.Dialog>
}
