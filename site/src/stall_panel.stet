// What stays the same from one visitor to the next: her brush, margins, seals and papers.
import icons { Icon }
import ./design { SealSize }
import ./desk
import ./layout { Margin }
import ./papers { Paper, Side }
import ./wording { paper_size }

view Measure(title: Str, unit: Str = "mm", children: view()) {
  <label>{title} <span class="input">children() <span class="muted">{unit}</span></span></label>
}

view MarginField(title: Str, margin: Margin, on.set: Margin) {
  <Measure title={title}>
    <input inputmode="numeric" aria-label={title} value={margin} on.change={on.set(value)}/>
  </Measure>
}

view SealField(title: Str, size: SealSize, on.set: SealSize) {
  <Measure title={title}>
    <input inputmode="numeric" aria-label={title} value={size} on.change={on.set(value)}/>
  </Measure>
}

// A tenth of a centimetre is a millimetre, so its `units` are a Side.
type Centimetres = Decimal(1)

view NewPaper() {
  var width: Centimetres? = none
  var length: Centimetres? = none
  var is_refused = false

  fn add() {
    @is_refused = true
    one = Side.of(@width?.units else return) else return
    other = Side.of(@length?.units else return) else return
    desk.change(it => it.add_paper(Paper(one, other)))
    (@width, @length, @is_refused) = (none, none, false)
  }

  <form class="measures" on.submit={add()}>
    <Measure title="Width" unit="cm">
      <input inputmode="decimal" aria-label="Width" value={edit @width}/>
    </Measure>
    <Measure title="Length" unit="cm">
      <input inputmode="decimal" aria-label="Length" value={edit @length}/>
    </Measure>
    <button>"Add paper"</button>
  </form>
  if @is_refused {
    <p class="danger" role="alert">"Give both sides, each from 5 to 300 cm."</p>
  }
}

view Stock() {
  <ul class="stock" tabindex="-1">
    for paper in desk.current.stock key paper_size(paper.upright()) {
      size = paper_size(paper.upright())
      <li>
        {size}
        <button
          class="ghost icon small"
          aria-label="Remove {size}"
          on.click={desk.change(it => it.remove_paper(paper))}
        >
          <Icon name={icons.x}/>
        </button>
      </li>
    }
  </ul>
  if desk.current.stock.is_empty() {
    <p class="muted">"There's no paper left. Add a size below."</p>
  }
}

pub view StallPanel() {
  live design = desk.current

  <fieldset>
    <legend>"Brush " <i lang="vi">"bút lông"</i></legend>
    <div class="measures">
      <Measure title="Smallest size">
        <input
          inputmode="numeric"
          aria-label="Smallest size"
          value={@design.smallest}
          on.change={desk.change(it => it.smallest = value)}
        />
      </Measure>
      <small class="muted">
        "The height of the smallest capital that your finest brush writes cleanly."
      </small>
    </div>
  </fieldset>
  <fieldset>
    <legend>"Margins " <i lang="vi">"lề giấy"</i></legend>
    <div class="measures">
      <MarginField
        title="Top"
        margin={@design.margins.top}
        on.set={desk.change(it => it.margins.top = value)}
      />
      <MarginField
        title="Bottom"
        margin={@design.margins.bottom}
        on.set={desk.change(it => it.margins.bottom = value)}
      />
      <MarginField
        title="Sides"
        margin={@design.margins.sides}
        on.set={desk.change(it => it.margins.sides = value)}
      />
    </div>
  </fieldset>
  <fieldset>
    <legend>"Seal heights " <i lang="vi">"ấn chương"</i></legend>
    <div class="measures">
      <SealField
        title="Opening, oval"
        size={@design.opening_seal.size}
        on.set={desk.change(it => it.opening_seal.size = value)}
      />
      <SealField
        title="Name, square"
        size={@design.name_seal.size}
        on.set={desk.change(it => it.name_seal.size = value)}
      />
      <SealField
        title="Studio, round"
        size={@design.studio_seal.size}
        on.set={desk.change(it => it.studio_seal.size = value)}
      />
    </div>
  </fieldset>
  <fieldset>
    <legend>"Papers at the stall " <i lang="vi">"giấy"</i></legend>
    <Stock/>
    <NewPaper/>
  </fieldset>
}
