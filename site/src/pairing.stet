// Shows which syllable of a couplet answers which.
import icons { Icon }
import ./couplet
import ./desk
import ./wording { unequal_counts }

view Half(syllable: Text?) {
  if syllable is some(text) {
    <span lang="vi" class.oblique={couplet.tone_of(text) == :oblique}>{text}</span>
  } else {
    <span class="missing" role="img" aria-label="no syllable">"?"</span>
  }
}

view Verdict() {
  match couplet.balance(desk.first_line, desk.second_line) {
    :blank => <p class="muted">"Write two lines to see their syllables paired."</p>
    :matched(count) => <p class="success">
      <Icon name={icons.check}/>"Both lines have {count.with_noun("syllable", "syllables")}."
    </p>
    :unequal(first, second) => <p class="alert warning">
      "{unequal_counts(first, second)} The words stay as written."
    </p>
  }
}

fn swap_lines() {
  desk.change(it => (it.words.first, it.words.second) = (copy it.words.second, copy it.words.first))
}

pub view Pairing() {
  live pairs = couplet.pairs(desk.first_line, desk.second_line)

  <div class="verdict" role="status"><Verdict/></div>
  if not @pairs.is_empty() {
    <ol class="pairs" aria-label="The couplet's positions">
      for i, pair in @pairs key i {
        <li class.unanswered={pair.first is none or pair.second is none}>
          <Half syllable={pair.first}/>
          <Half syllable={pair.second}/>
        </li>
      }
    </ol>
    <small class="muted">
      <span class="oblique">"Oblique tones"</span>" (trắc) usually answer level ones (bằng)."
    </small>
  }
  if couplet.seems_reversed(desk.first_line, desk.second_line) {
    <p class="hint">
      "By custom, the line that ends on an oblique tone comes first. "
      <button class="link" on.click={swap_lines()}>"Swap the lines"</button>
    </p>
  }
}
