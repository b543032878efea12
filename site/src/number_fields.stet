// Fields for a whole number of millimetres, which answer a refused one with their range.
import unicode
import ./range { Range }

pub view Measure(title: Str, unit: Str = "mm", children: view()) {
  <label>{title} <span class="input">children() <span class="muted">{unit}</span></span></label>
}

// A keyboard for Hán characters, among others, has digits of its own.
fn whole_number(typed: Str) -> Int? {
  chars = unicode.trim(typed).char_list()
  chars.map(char => unicode.digit_value(char).map(it => "{it}") else "{char}").join("").to_int()
}

// This passes on the text, since a field of the number's type would only say "This isn't valid."
view NumberInput(title: Str, number: Int?, on.enter: Text, ...input) {
  <Measure title={title}>
    <input
      ...
      inputmode="numeric"
      aria-label={title}
      value={number.map(it => "{it}") else ""}
      on.change={on.enter(value)}
    />
  </Measure>
}

view Refusal(title: Str, range: Range, kept: Int?) {
  <p class="danger" role="alert">
    "{title}: use a whole number from {range.least} to {range.most} mm. "
    if kept is some(number) { "It's still {number} mm." } else { "There's still no limit." }
  </p>
}

pub view NumberField<T: Owned + Copy>(
  title: Str,
  number: Int,
  range: Range,
  accept: fn(Int) -> T?,
  on.set: T,
) {
  var is_refused = false

  fn enter(typed: Str) {
    accepted = whole_number(typed).map(accept) else none
    @is_refused = accepted is none
    if accepted is some(taken) { on.set(taken) }
  }

  <NumberInput title={title} number={number} on.enter={enter(value)}/>
  if @is_refused { <Refusal title={title} range={range} kept={number}/> }
}

// This one may be emptied, for no limit.
pub view LimitField<T: Owned + Copy>(
  title: Str,
  limit: Int?,
  range: Range,
  accept: fn(Int) -> T?,
  on.set: T?,
) {
  var is_refused = false

  fn enter(typed: Str) {
    accepted = whole_number(typed).map(accept) else none
    @is_refused = accepted is none and not unicode.trim(typed).is_empty()
    if not @is_refused { on.set(accepted) }
  }

  <NumberInput title={title} number={limit} placeholder="No limit" on.enter={enter(value)}/>
  if @is_refused { <Refusal title={title} range={range} kept={limit}/> }
}
