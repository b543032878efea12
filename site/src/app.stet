import widgets/tabs
import ./layout_panel { LayoutPanel }
import ./papers_panel { PapersPanel }
import ./stage { Stage }
import ./stall_panel { StallPanel }
import ./words_panel { WordsPanel }

table Step | label: Str {
  words    | "Words"
  layout   | "Layout"
  stall    | "My stall"
}

view Controls() {
  var step = Step.words

  <tabs.Tabs
    id="steps"
    aria-label="Steps"
    items={Step.all}
    selected={@step}
    on.select={@step = value}
  >
    view label(item) { {item.label} }
  </tabs.Tabs>
  <tabs.Panel id="steps" class="panel">
    match @step {
      :words => <WordsPanel/>
      :layout => <LayoutPanel/>
      :stall => <StallPanel/>
    }
  </tabs.Panel>
}

view Page() {
  <div class="app light">
    <header class="bar">
      <h1><span class="chop" lang="vi">"Thư pháp"</span>"Calligraphy Scroll Layout"</h1>
    </header>
    <main class="desk">
      <section class="controls" aria-label="Composition">
        <Controls/>
      </section>
      <section class="stage" aria-label="Preview">
        <Stage/>
      </section>
      <section class="papers" aria-label="Paper">
        <div class="panel"><PapersPanel/></div>
      </section>
    </main>
  </div>
}
