// The middle of the page, which shows the scroll, or says why there isn't one.
import extra/zoomable { Zoomable }
import widgets/tabs
import ./desk
import ./guide { SheetMap }
import ./layout { least_paper }
import ./measurements { Measurements }
import ./papers { Paper }
import ./proposal { Piece }
import ./scroll { Scroll }
import ./wording { caption, paper_size }

table Picture  | label: Str {
  scroll       | "Scroll"
  guides       | "Guides"
  measurements | "Measurements"
}

view Pictures(pieces: [Piece]) {
  var picture = Picture.scroll

  <tabs.Tabs
    id="pictures"
    aria-label="Views"
    items={Picture.all}
    selected={@picture}
    on.select={@picture = value}
  >
    view label(item) { {item.label} }
  </tabs.Tabs>
  <tabs.Panel id="pictures" class="picture">
    match @picture {
      :scroll => <Scroll pieces={pieces} design={desk.current}/>
      :guides => <Zoomable label="Guide" fills={true}>
        <SheetMap pieces={pieces} design={desk.current}/>
      </Zoomable>
      :measurements => <Measurements pieces={pieces}/>
    }
  </tabs.Panel>
  <div class="caption">
    for piece in pieces { <div>{caption(piece)}</div> }
  </div>
}

view NothingFits() {
  live least = least_paper(desk.script, desk.current.margins)

  <div class="apology">
    <h2>"None of your papers holds all of this"</h2>
    <p>"With your margins and your smallest brush, it needs {paper_size(@least)}."</p>
    <p>"Try another arrangement, less emphasis on the main word, or turning the paper."</p>
    if Paper.cut_for(@least) is some(paper) {
      <button on.click={desk.change(it => it.use_cut_paper(:scroll, paper))}>
        "Cut a sheet of {paper_size(paper.upright())}"
      </button>
    }
  </div>
}

pub view Stage() {
  if desk.pieces.first()?.layout is some(layout) {
    if desk.current.paper is some(chosen) and desk.shown_paper != chosen {
      <p class="alert warning" role="status">
        "This doesn't fit the {paper_size(chosen.upright())} that you chose, so it's shown on {paper_size(layout.paper)}."
      </p>
    }
    <Pictures pieces={desk.pieces}/>
  } else if desk.script.is_blank() {
    <div class="apology">
      <h2>"Which word would the visitor like?"</h2>
      <p>"Type a word or a couplet, and its scroll will appear here."</p>
    </div>
  } else {
    <NothingFits/>
  }
}
