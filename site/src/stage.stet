// The middle of the page, which shows the scroll, or says why there isn't one.
import extra/zoomable { Zoomable }
import widgets/tabs
import ./desk
import ./guide { SheetMap }
import ./labels { Labels }
import ./measurements { Measurements }
import ./offer { Offer, least_for, size_to_cut }
import ./paper_button { PaperButton }
import ./scroll { Scroll }
import ./shares { Piece, Purpose }
import ./wording { caption, paper_size }

table Picture  | label: Str {
  scroll       | "Scroll"
  guides       | "Guides"
  measurements | "Measurements"
}

view Pictures(pieces: [Piece]) {
  var picture = Picture.scroll

  <tabs.Tabs
    id="pictures"
    aria-label="Views"
    items={Picture.all}
    selected={@picture}
    on.select={@picture = value}
  >
    view label(item) { {item.label} }
  </tabs.Tabs>
  <tabs.Panel id="pictures" class="picture">
    match @picture {
      :scroll => <Scroll pieces={pieces} design={desk.current}/>
      :guides => <Zoomable label="Guide" fills={true}>
        <SheetMap pieces={pieces} design={desk.current} labels={Labels.on_screen(pieces)}/>
      </Zoomable>
      :measurements => <Measurements pieces={pieces}/>
    }
  </tabs.Panel>
  <div class="caption">
    for piece in pieces { <div>{caption(piece)}</div> }
  </div>
}

table no_paper(purpose: Purpose) -> Str {
  :scroll    => "None of your papers holds all of this"
  :strips    => "The strips have no paper"
  :headpiece => "The headpiece has no paper"
}

table advice(purpose: Purpose) -> Str {
  :scroll    => "Try another arrangement, less emphasis on the main word, or turning the paper."
  :strips    => "Try shorter lines, a shorter dedication, or fewer seals."
  :headpiece => "Try turning the main word, or the paper."
}

view NothingFits(purpose: Purpose) {
  live least = least_for(purpose, desk.current, desk.script)
  subject = if purpose == :strips { "each" } else { "it" }

  <div class="apology">
    <h2>{no_paper(purpose)}</h2>
    <p>"With your margins and your smallest brush, {subject} needs {paper_size(@least)}."</p>
    <p>{advice(purpose)}</p>
    if size_to_cut(purpose, @least) is some(paper) {
      <PaperButton paper={paper} on.choose={desk.change(it => it.use_cut_paper(purpose, value))}>
        if purpose == :strips { "Cut two strips of " } else { "Cut a sheet of " }
        {paper_size(paper.upright())}
      </PaperButton>
    }
  </div>
}

view OutgrownWarning(offer: Offer) {
  chosen = desk.current.paper_for(offer.purpose) else return
  shown = offer.shown else return

  if shown.paper == chosen { return }

  (misfit, subject) = match offer.purpose {
    :scroll => ("This doesn't fit", "it's")
    :strips => ("The strips don't fit", "they're")
    :headpiece => ("The headpiece doesn't fit", "it's")
  }

  <p class="alert warning" role="status">
    "{misfit} the {paper_size(chosen.upright())} that you chose, so {subject} shown on {paper_size(shown.hung())}."
  </p>
}

pub view Stage() {
  if desk.is_warned_of_unread_work {
    <div class="alert warning unread" role="alert">
      <span>
        "Your saved work couldn't be read. Check your brush sizes, margins and papers in My stall."
      </span>
      <button class="small" on.click={desk.dismiss_unread_warning()}>"Dismiss"</button>
    </div>
  }
  if desk.current.format == :strips and not desk.is_pair {
    <p class="alert" role="status">
      "Strips need a couplet. Until there is one, this is one scroll."
    </p>
  }
  if not desk.pieces.is_empty() {
    for offer in desk.offers { <OutgrownWarning offer={offer}/> }
    <Pictures pieces={desk.pieces}/>
  } else if desk.script.largest is some(largest) and not desk.script.can_be_written() {
    <div class="apology">
      <h2>"Your largest size is under your smallest"</h2>
      <p>
        "No letter can be at least {desk.script.smallest} mm and at most {largest} mm. Change one of them in My stall."
      </p>
    </div>
  } else if desk.script.is_blank() {
    <div class="apology">
      <h2>"Which word would the visitor like?"</h2>
      <p>"Type a word or a couplet, and its scroll will appear here."</p>
    </div>
  } else {
    for offer in desk.offers {
      if offer.shown is none { <NothingFits purpose={offer.purpose}/> }
    }
  }
}
