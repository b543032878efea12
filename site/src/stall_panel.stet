// What stays the same from one visitor to the next: her brush, margins, seals and papers.
import icons { Icon }
import ./design { BrushSize, LargestSize, SealSize, brush_range, largest_range, seal_range }
import ./desk
import ./layout { Margin, margin_range }
import ./number_fields { LimitField, Measure, NumberField }
import ./papers { Paper, Side, side_range }
import ./wording { centimetres, paper_size }

view MarginField(title: Str, margin: Margin, on.set: Margin) {
  <NumberField
    title={title}
    number={margin}
    range={margin_range}
    accept={Margin.of}
    on.set={on.set(value)}
  />
}

view SealField(title: Str, size: SealSize, on.set: SealSize) {
  <NumberField
    title={title}
    number={size}
    range={seal_range}
    accept={SealSize.of}
    on.set={on.set(value)}
  />
}

// A tenth of a centimetre is a millimetre, so its `units` are a Side.
type Centimetres = Decimal(1)

view NewPaper() {
  var width: Centimetres? = none
  var length: Centimetres? = none
  var is_refused = false

  fn add() {
    @is_refused = true
    one = Side.of(@width?.units else return) else return
    other = Side.of(@length?.units else return) else return
    desk.change(it => it.add_paper(Paper(one, other)))
    (@width, @length, @is_refused) = (none, none, false)
  }

  <form class="measures" on.submit={add()}>
    <Measure title="Width" unit="cm">
      <input inputmode="decimal" aria-label="Width" value={edit @width}/>
    </Measure>
    <Measure title="Length" unit="cm">
      <input inputmode="decimal" aria-label="Length" value={edit @length}/>
    </Measure>
    <button>"Add paper"</button>
  </form>
  if @is_refused {
    (least, most) = (centimetres(side_range.least), centimetres(side_range.most))
    <p class="danger" role="alert">"Give both sides, each from {least} to {most} cm."</p>
  }
}

view Stock() {
  <ul class="stock" tabindex="-1">
    for paper in desk.current.stock key paper_size(paper.upright()) {
      size = paper_size(paper.upright())
      <li>
        {size}
        <button
          class="ghost icon small"
          aria-label="Remove {size}"
          on.click={desk.change(it => it.remove_paper(paper))}
        >
          <Icon name={icons.x}/>
        </button>
      </li>
    }
  </ul>
  if desk.current.stock.is_empty() {
    <p class="muted">"There's no paper left. Add a size below."</p>
  }
}

pub view StallPanel() {
  live design = desk.current

  <fieldset>
    <legend>"Brush " <i lang="vi">"bút lông"</i></legend>
    <div class="measures">
      <NumberField
        title="Smallest size"
        number={@design.smallest}
        range={brush_range}
        accept={BrushSize.of}
        on.set={desk.change(it => it.smallest = value)}
      />
      <small class="muted">
        "The height of the smallest capital that your finest brush writes cleanly."
      </small>
      <LimitField
        title="Largest size"
        limit={@design.largest}
        range={largest_range}
        accept={LargestSize.of}
        on.set={desk.change(it => it.largest = value)}
      />
      <small class="muted">
        "The height of the tallest capital that you can write. Leave it empty for no limit."
      </small>
    </div>
  </fieldset>
  <fieldset>
    <legend>"Margins " <i lang="vi">"lề giấy"</i></legend>
    <div class="measures">
      <MarginField
        title="Top"
        margin={@design.margins.top}
        on.set={desk.change(it => it.margins.top = value)}
      />
      <MarginField
        title="Bottom"
        margin={@design.margins.bottom}
        on.set={desk.change(it => it.margins.bottom = value)}
      />
      <MarginField
        title="Sides"
        margin={@design.margins.sides}
        on.set={desk.change(it => it.margins.sides = value)}
      />
    </div>
  </fieldset>
  <fieldset>
    <legend>"Seal heights " <i lang="vi">"ấn chương"</i></legend>
    <div class="measures">
      <SealField
        title="Opening, oval"
        size={@design.opening_seal.size}
        on.set={desk.change(it => it.opening_seal.size = value)}
      />
      <SealField
        title="Name, square"
        size={@design.name_seal.size}
        on.set={desk.change(it => it.name_seal.size = value)}
      />
      <SealField
        title="Studio, round"
        size={@design.studio_seal.size}
        on.set={desk.change(it => it.studio_seal.size = value)}
      />
    </div>
  </fieldset>
  <fieldset>
    <legend>"Papers at the stall " <i lang="vi">"giấy"</i></legend>
    <Stock/>
    <NewPaper/>
  </fieldset>
}
