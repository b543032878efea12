import icons { Icon }
import ./desk

pub view Toolbar(on.next_visitor, on.print) {
  <header class="bar">
    <h1>
      <span class="chop" lang="vi">"Thư pháp"</span>
      <span class="title">"Calligraphy Scroll Layout"</span>
    </h1>
    <button
      class="ghost icon"
      aria-label="Undo"
      data-tip="Undo"
      disabled={not desk.can_undo}
      on.click={desk.undo_change()}
    >
      <Icon name={icons.undo_2}/>
    </button>
    <button
      class="ghost icon"
      aria-label="Redo"
      data-tip="Redo"
      disabled={not desk.can_redo}
      on.click={desk.redo_change()}
    >
      <Icon name={icons.redo_2}/>
    </button>
    <button class="ghost" on.click={on.next_visitor()}>
      <Icon name={icons.user_plus}/>"Next visitor"
    </button>
    <button class="primary" disabled={desk.pieces.is_empty()} on.click={on.print()}>
      <Icon name={icons.printer}/>"Print"
    </button>
  </header>
}
