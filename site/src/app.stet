import ./papers_panel { PapersPanel }
import ./stage { Stage }
import ./words_panel { WordsPanel }

view Page() {
  <div class="app light">
    <header class="bar">
      <h1><span class="chop" lang="vi">"Thư pháp"</span>"Calligraphy Scroll Layout"</h1>
    </header>
    <main class="desk">
      <section class="controls" aria-label="Composition">
        <div class="panel"><WordsPanel/></div>
      </section>
      <section class="stage" aria-label="Preview">
        <Stage/>
      </section>
      <section class="papers" aria-label="Paper">
        <div class="panel"><PapersPanel/></div>
      </section>
    </main>
  </div>
}
