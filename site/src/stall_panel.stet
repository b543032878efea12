// What stays the same from one visitor to the next: her brush, margins, seals and papers.
import icons { Icon }
import unicode
import ./design { BrushSize, LargestSize, SealSize }
import ./desk
import ./layout { Margin }
import ./papers { Paper, Side }
import ./wording { paper_size }

view Measure(title: Str, unit: Str = "mm", children: view()) {
  <label>{title} <span class="input">children() <span class="muted">{unit}</span></span></label>
}

// A keyboard for Hán characters, among others, has digits of its own.
fn whole_number(typed: Str) -> Int? {
  chars = unicode.trim(typed).char_list()
  chars.map(char => unicode.digit_value(char).map(it => "{it}") else "{char}").join("").to_int()
}

// This reads the text itself, since a field of the number's type would only say "This isn't valid."
// A field that `is_limit` may be left empty.
view NumberField<T: Owned + Copy>(
  title: Str,
  number: Int?,
  range: Str,
  accept: fn(Int) -> T?,
  is_limit: Bool = false,
  on.set: T,
  on.clear,
) {
  var is_refused = false

  fn enter(typed: Str) {
    if is_limit and unicode.trim(typed).is_empty() {
      @is_refused = false
      on.clear()
      return
    }

    @is_refused = true
    accepted = accept(whole_number(typed) else return) else return
    @is_refused = false
    on.set(accepted)
  }

  <Measure title={title}>
    <input
      inputmode="numeric"
      aria-label={title}
      placeholder={if is_limit { "No limit" } else { none }}
      value={number.map(it => "{it}") else ""}
      on.change={enter(value)}
    />
  </Measure>
  if @is_refused {
    <p class="danger" role="alert">
      "{title}: use a whole number from {range} mm. "
      if number is some(kept) { "It's still {kept} mm." } else { "There's still no limit." }
    </p>
  }
}

view MarginField(title: Str, margin: Margin, on.set: Margin) {
  <NumberField
    title={title}
    number={margin}
    range="0 to 500"
    accept={Margin.of}
    on.set={on.set(value)}
  />
}

view SealField(title: Str, size: SealSize, on.set: SealSize) {
  <NumberField
    title={title}
    number={size}
    range="5 to 150"
    accept={SealSize.of}
    on.set={on.set(value)}
  />
}

// A tenth of a centimetre is a millimetre, so its `units` are a Side.
type Centimetres = Decimal(1)

view NewPaper() {
  var width: Centimetres? = none
  var length: Centimetres? = none
  var is_refused = false

  fn add() {
    @is_refused = true
    one = Side.of(@width?.units else return) else return
    other = Side.of(@length?.units else return) else return
    desk.change(it => it.add_paper(Paper(one, other)))
    (@width, @length, @is_refused) = (none, none, false)
  }

  <form class="measures" on.submit={add()}>
    <Measure title="Width" unit="cm">
      <input inputmode="decimal" aria-label="Width" value={edit @width}/>
    </Measure>
    <Measure title="Length" unit="cm">
      <input inputmode="decimal" aria-label="Length" value={edit @length}/>
    </Measure>
    <button>"Add paper"</button>
  </form>
  if @is_refused {
    <p class="danger" role="alert">"Give both sides, each from 5 to 300 cm."</p>
  }
}

view Stock() {
  <ul class="stock" tabindex="-1">
    for paper in desk.current.stock key paper_size(paper.upright()) {
      size = paper_size(paper.upright())
      <li>
        {size}
        <button
          class="ghost icon small"
          aria-label="Remove {size}"
          on.click={desk.change(it => it.remove_paper(paper))}
        >
          <Icon name={icons.x}/>
        </button>
      </li>
    }
  </ul>
  if desk.current.stock.is_empty() {
    <p class="muted">"There's no paper left. Add a size below."</p>
  }
}

pub view StallPanel() {
  live design = desk.current

  <fieldset>
    <legend>"Brush " <i lang="vi">"bút lông"</i></legend>
    <div class="measures">
      <NumberField
        title="Smallest size"
        number={@design.smallest}
        range="3 to 200"
        accept={BrushSize.of}
        on.set={desk.change(it => it.smallest = value)}
      />
      <small class="muted">
        "The height of the smallest capital that your finest brush writes cleanly."
      </small>
      <NumberField
        title="Largest size"
        number={@design.largest}
        range="3 to 1000"
        accept={LargestSize.of}
        is_limit={true}
        on.set={desk.change(it => it.largest = value)}
        on.clear={desk.change(it => it.largest = none)}
      />
      <small class="muted">
        "The height of the tallest capital that you can write. Leave it empty for no limit."
      </small>
    </div>
  </fieldset>
  <fieldset>
    <legend>"Margins " <i lang="vi">"lề giấy"</i></legend>
    <div class="measures">
      <MarginField
        title="Top"
        margin={@design.margins.top}
        on.set={desk.change(it => it.margins.top = value)}
      />
      <MarginField
        title="Bottom"
        margin={@design.margins.bottom}
        on.set={desk.change(it => it.margins.bottom = value)}
      />
      <MarginField
        title="Sides"
        margin={@design.margins.sides}
        on.set={desk.change(it => it.margins.sides = value)}
      />
    </div>
  </fieldset>
  <fieldset>
    <legend>"Seal heights " <i lang="vi">"ấn chương"</i></legend>
    <div class="measures">
      <SealField
        title="Opening, oval"
        size={@design.opening_seal.size}
        on.set={desk.change(it => it.opening_seal.size = value)}
      />
      <SealField
        title="Name, square"
        size={@design.name_seal.size}
        on.set={desk.change(it => it.name_seal.size = value)}
      />
      <SealField
        title="Studio, round"
        size={@design.studio_seal.size}
        on.set={desk.change(it => it.studio_seal.size = value)}
      />
    </div>
  </fieldset>
  <fieldset>
    <legend>"Papers at the stall " <i lang="vi">"giấy"</i></legend>
    <Stock/>
    <NewPaper/>
  </fieldset>
}
