import widgets/tabs
import widgets/tooltips
import ./desk
import ./layout_panel { LayoutPanel }
import ./papers_panel { PapersPanel }
import ./stage { Stage }
import ./stall_panel { StallPanel }
import ./toolbar { Toolbar }
import ./words_panel { WordsPanel }

table Step | label: Str {
  words    | "Words"
  layout   | "Layout"
  stall    | "My stall"
}

var step = Step.words

fn welcome_next_visitor() {
  desk.change(it => it.clear_for_next_visitor())
  @step = :words
  Window.focus("word")
}

view Controls() {
  <tabs.Tabs
    id="steps"
    aria-label="Steps"
    items={Step.all}
    selected={@step}
    on.select={@step = value}
  >
    view label(item) { {item.label} }
  </tabs.Tabs>
  <tabs.Panel id="steps" class="panel">
    match @step {
      :words => <WordsPanel/>
      :layout => <LayoutPanel/>
      :stall => <StallPanel/>
    }
  </tabs.Panel>
}

view Page() {
  <div class="app light">
    <Toolbar on.next_visitor={welcome_next_visitor()}/>
    <main class="desk">
      <section class="controls" aria-label="Composition">
        <Controls/>
      </section>
      <section class="stage" aria-label="Preview">
        <Stage/>
      </section>
      <section class="papers" aria-label="Paper">
        <div class="panel"><PapersPanel/></div>
      </section>
    </main>
    <tooltips.Tooltips/>
  </div>
}
