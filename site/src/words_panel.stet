import ./desk
import ./pairing { Pairing }
import ./phrasebook { Phrasebook }

view SealCheckbox(title: Str, is_used: Bool, on.set: Bool) {
  <label><input type="checkbox" checked={is_used} on.change={on.set(checked)}/>{title}</label>
}

pub view WordsPanel() {
  live words = desk.current.words

  <label>
    <span>"Main word " <i lang="vi">"đại tự"</i></span>
    <input
      id="word"
      class="main-word"
      lang="vi"
      spellcheck="false"
      autocomplete="off"
      aria-label="Main word"
      value={@words.word}
      on.input={desk.change(it => it.words.word = copy value, field: :word)}
    />
  </label>
  <Phrasebook/>
  <fieldset>
    <legend>"Couplet " <i lang="vi">"câu đối"</i></legend>
    <input
      lang="vi"
      spellcheck="false"
      aria-label="First line"
      placeholder="First line"
      value={@words.first}
      on.input={desk.change(it => it.words.first = copy value, field: :first_line)}
    />
    <input
      lang="vi"
      spellcheck="false"
      aria-label="Second line"
      placeholder="Second line"
      value={@words.second}
      on.input={desk.change(it => it.words.second = copy value, field: :second_line)}
    />
    <Pairing/>
  </fieldset>
  <label>
    <span>"Dedication " <i lang="vi">"lạc khoản"</i></span>
    <textarea
      lang="vi"
      spellcheck="false"
      aria-label="Dedication"
      placeholder="Who it's for, and the date"
      value={@words.dedication}
      on.input={desk.change(it => it.words.dedication = copy value, field: :dedication)}
    ></textarea>
  </label>
  <fieldset>
    <legend>"Seal spaces " <i lang="vi">"ấn chương"</i></legend>
    <div class="row">
      <SealCheckbox
        title="Opening seal"
        is_used={desk.current.opening_seal.is_used}
        on.set={desk.change(it => it.opening_seal.is_used = value)}
      />
      <SealCheckbox
        title="Name seal"
        is_used={desk.current.name_seal.is_used}
        on.set={desk.change(it => it.name_seal.is_used = value)}
      />
      <SealCheckbox
        title="Studio seal"
        is_used={desk.current.studio_seal.is_used}
        on.set={desk.change(it => it.studio_seal.is_used = value)}
      />
    </div>
  </fieldset>
}
