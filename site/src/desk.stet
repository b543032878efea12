// The page's state, and what follows from it.
import ./design { Design }
import ./layout { Layout }
import ./papers { Paper, Suggestion }

pub var current = Design {}

pub live script = @current.script()
pub live first_line: List<Text> = @script.first.map(syllable => syllable.text)
pub live second_line: List<Text> = @script.second.map(syllable => syllable.text)

pub live suggestions: List<Suggestion> = if @script.is_blank() {
  []
} else {
  papers.suggest(@script, @current.margins, @current.stock, @current.hanging)
}

// Only a suggestion is ever shown or printed, so a chosen paper gives way while it's too small.
live is_choice_suggested = @suggestions.any(it => it.paper == @current.paper)

pub live shown_paper: Paper? = if @is_choice_suggested {
  @current.paper
} else {
  papers.best_fit(@suggestions)
}

pub live shown: Layout? = @suggestions.first_where(it => it.paper == @shown_paper)?.layout

pub fn change(make_change: fn(edit Design)) { make_change(edit @current) }
