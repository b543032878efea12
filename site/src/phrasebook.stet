// A book of words for a visitor who hasn't decided.
import icons { Icon }
import widgets/dialog
import ./desk
import ./ink { Ink }
import ./lines { Hand }
import ./measuring { measure_line }
import ./phrases { Phrase }

// The picture's frame is fixed around the baseline, so that all the words are at one scale.
view Specimen(word: Str) {
  syllables = measure_line(word)
  hand = Hand(syllables, 100, :across)
  written = lines.single(syllables, hand)

  <svg viewBox="0 {hand.rise - 115} {written.area.width} 145" aria-hidden="true">
    <Ink cells={written.cells}/>
  </svg>
}

pub view Phrasebook() {
  var is_open = false

  fn choose(phrase: Phrase) {
    desk.change(it => {
      it.words.word = phrase.word
      it.words.first = phrase.first
      it.words.second = phrase.second
    })

    @is_open = false
  }

  <button on.click={@is_open = true}><Icon name={icons.book_open}/>"Browse New Year words"</button>
  if @is_open {
    <dialog.Dialog class="book" aria-label="New Year words" on.close={@is_open = false}>
      <div class="row">
        <h2>"New Year words"</h2>
        <button class="ghost icon end" aria-label="Close" on.click={@is_open = false}>
          <Icon name={icons.x}/>
        </button>
      </div>
      <div class="phrases">
        for phrase in Phrase.all {
          <button
            class="plain tint-cream"
            aria-label="{phrase.word}: {phrase.meaning}"
            on.click={choose(phrase)}
          >
            <Specimen word={phrase.word}/>
            <strong>{phrase.meaning}</strong>
            <span lang="vi">{phrase.first}<br/>{phrase.second}</span>
          </button>
        }
      </div>
    </dialog.Dialog>
  }
}
