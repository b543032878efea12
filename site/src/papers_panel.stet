// Lists the papers that hold the composition, and lets her pick one.
import fields
import extra/data_table { Query, column }
import ./choice { Choice }
import ./desk
import ./geometry { Extent }
import ./offer { Offer }
import ./paper_button { PaperButton }
import ./papers { Hanging }
import ./suggestion { Suggestion }
import ./wording { paper_size }

// A row is known by its paper, so a button that's being pressed never turns into another paper's.
// `position` is the row's place among the suggestions, and the other fields are for sorting by.
data Row { paper: Text, position: Int, surface: Int, largest: Int, smallest: Int, fill: Int }
pub Row is fields.Fields

fn row_for(position: Int, suggestion: Suggestion) -> Row {
  sizes = suggestion.letter_sizes()
  Row {
    paper: paper_size(suggestion.paper.upright()),
    position,
    surface: suggestion.paper.surface(),
    largest: sizes.max() else 0,
    smallest: sizes.min() else 0,
    fill: suggestion.fill,
  }
}

view Silhouette(paper: Extent) {
  <svg class="silhouette" viewBox="0 0 {paper.width} {paper.height}" aria-hidden="true">
    <rect width={paper.width} height={paper.height}/>
  </svg>
}

view PaperLink(offer: Offer, position: Int) {
  suggestion = offer.suggestions.get(position) else return
  paper = suggestion.paper

  <PaperButton
    paper={paper}
    class="plain row-link"
    aria-current={if offer.shown?.paper == paper { "true" } else { none }}
    on.choose={desk.change(it => it.choose_paper(offer.purpose, value))}
  >
    <Silhouette paper={suggestion.hung()}/>
    {paper_size(suggestion.hung())}
  </PaperButton>
}

view Suggestions(offer: Offer) {
  live rows = List.filled_by(offer.suggestions.size, i => row_for(i, offer.suggestions[i]))
  live columns = [column("surface", "Size"), column("smallest", "Letters"), column("fill", "Fill")]
  var query = Query { page_size: 1000 }
  live table = data_table.table(
    @rows,
    row => row.paper,
    @columns,
    @query,
    default_sort: "surface",
    on.query: @query = value,
  )

  <data_table.Table
    table={@table}
    label={
      if offer.purpose == :scroll {
        "Suggested papers"
      } else {
        "Suggested papers for the {offer.purpose.name}"
      }
    }
    cards={false}
    empty="No paper to suggest yet."
  >
    view cell(row, field) {
      match field {
        "surface" => <PaperLink offer={offer} position={row.position}/>
        "smallest" if row.smallest == row.largest => "{row.largest} mm"
        "smallest" => "{row.smallest}–{row.largest} mm"
        else => "{row.fill}%"
      }
    }
  </data_table.Table>
}

view PaperList(offer: Offer) {
  live too_small =
    desk.current.stock.filter(paper => not offer.suggestions.any(it => it.paper == paper))

  fn follow_best_fit(is_following: Bool) {
    paper = if is_following { none } else { offer.shown?.paper }
    desk.change(it => it.choose_paper(offer.purpose, paper))
  }

  <h2>
    if offer.purpose == :scroll { "Paper " } else { "Paper for the {offer.purpose.name} " }
    <i lang="vi">"khổ giấy"</i>
  </h2>
  if offer.purpose != :strips {
    <Choice
      title="Hang it"
      options={Hanging.all}
      chosen={desk.current.hanging}
      on.choose={desk.change(it => it.hanging = value)}
    >
      view label(hanging) { {hanging.label} }
    </Choice>
  }
  <label>
    <input
      type="checkbox"
      role="switch"
      checked={desk.current.paper_for(offer.purpose) is none}
      on.change={follow_best_fit(checked)}
    />
    "Pick the best fit for me"
  </label>
  <Suggestions offer={offer}/>
  if offer.shown is not none and not @too_small.is_empty() {
    <small class="muted too-small">
      "Too small: {@too_small.map(it => paper_size(it.upright())).join(", ")}."
    </small>
  }
}

pub view PapersPanel() {
  for offer in desk.offers {
    <div class="offer" role="group" aria-label="For the {offer.purpose.name}">
      <PaperList offer={offer}/>
    </div>
  }
  if desk.offers.any(offer => offer.shown is not none) {
    over = desk.current.largest.map(largest => " or over {largest} mm") else ""
    <small class="muted">
      "Each of these keeps your margins, and needs no letters under {desk.current.smallest} mm{over}."
    </small>
    <small class="muted">
      "Fill is how much of the space between the margins the writing spans."
      if desk.is_pair { " For the strips, it's that of the fuller one." }
    </small>
  }
}
