import widgets/tabs
import widgets/tooltips
import ./desk
import ./layout_panel { LayoutPanel }
import ./papers_panel { PapersPanel }
import ./print_dialog { PrintDialog }
import ./printout { Contents, Printout }
import ./stage { Stage }
import ./stall_panel { StallPanel }
import ./toolbar { Toolbar }
import ./words_panel { WordsPanel }

table Step | label: Str {
  words    | "Words"
  layout   | "Layout"
  stall    | "My stall"
}

var step = Step.words
var is_asking_to_print = false
var chosen_contents = Contents.both

// The piece that she last printed may have gone since.
live contents = match @chosen_contents {
  :alone(role) if not desk.pieces.any(piece => piece.role == role) => Contents.both
  else => @chosen_contents
}

action print() {
  skip if running

  @is_asking_to_print = false
  await next_draw()
  Window.print()
}

fn welcome_next_visitor() {
  desk.change(it => it.clear_for_next_visitor())
  @step = :words
  Window.focus("word")
}

view Controls() {
  <tabs.Tabs
    id="steps"
    aria-label="Steps"
    items={Step.all}
    selected={@step}
    on.select={@step = value}
  >
    view label(item) { {item.label} }
  </tabs.Tabs>
  <tabs.Panel id="steps" class="panel">
    match @step {
      :words => <WordsPanel/>
      :layout => <LayoutPanel/>
      :stall => <StallPanel/>
    }
  </tabs.Panel>
}

view Page() {
  <div class="app light">
    <Toolbar on.next_visitor={welcome_next_visitor()} on.print={@is_asking_to_print = true}/>
    <main class="desk">
      <section class="controls" aria-label="Composition">
        <Controls/>
      </section>
      <section class="stage" aria-label="Preview">
        <Stage/>
      </section>
      <section class="papers" aria-label="Paper">
        <div class="panel"><PapersPanel/></div>
      </section>
    </main>
    if @is_asking_to_print and not desk.pieces.is_empty() {
      <PrintDialog
        pieces={desk.pieces}
        contents={@contents}
        on.choose={@chosen_contents = value}
        on.print={print()}
        on.close={@is_asking_to_print = false}
      />
    }
    <tooltips.Tooltips/>
  </div>
  <Printout contents={@contents}/>
}
