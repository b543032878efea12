import ./desk
import ./scroll { Scroll }
import ./words_panel { WordsPanel }

view Page() {
  <div class="app light">
    <header class="bar">
      <h1><span class="chop" lang="vi">"Thư pháp"</span>"Calligraphy Scroll Layout"</h1>
    </header>
    <main class="desk">
      <section class="controls" aria-label="Composition">
        <div class="panel"><WordsPanel/></div>
      </section>
      <section class="stage" aria-label="Preview">
        if desk.shown is some(layout) { <Scroll layout={layout}/> }
      </section>
    </main>
  </div>
}
