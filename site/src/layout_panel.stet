// The choices that she agrees with the visitor, once the words are settled.
import ./arrangement { Arrangement, Style }
import ./choice { Choice }
import ./design { Format, Tint }
import ./desk
import ./geometry { Direction }
import ./layout { Margins }
import ./script { Script }
import ./scroll { Sheet }
import ./scroll_draft { is_emphasis_cut, least_paper }
import ./scroll_fit { fit_scroll }

// A small picture of the visitor's own words in one arrangement.
view Sketch(arrangement: Arrangement) {
  live script = Script {
    ..desk.script,
    style: Style { ..desk.current.style, arrangement },
    smallest: 10,
    largest: none,
  }

  live sketch = fit_scroll(@script, Margins {}, least_paper(@script, Margins {}))

  if @sketch is some(layout) {
    <svg
      class="scroll tint-{desk.current.tint.name}"
      viewBox="0 0 {layout.paper.width} {layout.paper.height}"
      aria-hidden="true"
    >
      <Sheet layout={layout}/>
    </svg>
  }
}

view DirectionChoice(title: Str, chosen: Direction, on.choose: Direction) {
  <Choice title={title} options={Direction.all} chosen={chosen} on.choose={on.choose(value)}>
    view label(direction) { {direction.label} }
  </Choice>
}

pub view LayoutPanel() {
  live style = desk.current.style

  <Choice
    title="Write it on"
    options={Format.all}
    chosen={desk.current.format}
    on.choose={desk.change(it => it.format = value)}
  >
    view label(format) { {format.label} }
  </Choice>
  if not desk.is_pair {
    <fieldset>
      <legend>"Where the main word goes"</legend>
      <div class="tiles">
        for arrangement in Arrangement.all {
          <button
            class="plain"
            aria-pressed={arrangement == @style.arrangement}
            on.click={desk.change(it => it.style.arrangement = arrangement)}
          >
            <Sketch arrangement={arrangement}/>
            {arrangement.label}
          </button>
        }
      </div>
    </fieldset>
  }
  <fieldset>
    <legend>"Direction"</legend>
    <DirectionChoice
      title="Main word"
      chosen={@style.word}
      on.choose={desk.change(it => it.style.word = value)}
    />
    if not desk.is_pair {
      <DirectionChoice
        title="Couplet"
        chosen={@style.couplet}
        on.choose={desk.change(it => it.style.couplet = value)}
      />
      <DirectionChoice
        title="Dedication"
        chosen={@style.dedication}
        on.choose={desk.change(it => it.style.dedication = value)}
      />
    }
    <label>
      <input
        type="checkbox"
        role="switch"
        checked={@style.is_from_right}
        on.change={desk.change(it => it.style.is_from_right = checked)}
      />
      "Start from the right, in the old way"
    </label>
  </fieldset>
  if not desk.is_pair {
    <label>
      <span>"Emphasis"</span>
      <input
        type="range"
        min="2"
        max="8"
        aria-label="Emphasis"
        value={@style.emphasis}
        on.input={desk.change(it => it.style.emphasis = value, field: :emphasis)}
      />
      <small>
        if is_emphasis_cut(desk.script) {
          "Your largest size keeps the main word under {@style.emphasis} times the size of the couplet."
        } else {
          "The main word is about {@style.emphasis} times the size of the couplet."
        }
      </small>
    </label>
  }
  <fieldset>
    <legend>"Paper colour"</legend>
    <div class="tiles">
      for tint in Tint.all {
        <button
          class="plain"
          aria-pressed={tint == desk.current.tint}
          on.click={desk.change(it => it.tint = tint)}
        >
          <span class="swatch tint-{tint.name}"></span>
          {tint.label}
        </button>
      }
    </div>
  </fieldset>
}
