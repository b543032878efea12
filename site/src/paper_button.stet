import browser
import ./papers { Paper }

// A press would take the focus from a field, and so enter a number that moves or changes this
// button before it's released. So the focus only comes here with the click, once the paper is
// known.
pub view PaperButton(paper: Paper, children: view(), on.choose: Paper, ...button) {
  <button
    ...
    on.mousedown={event.prevent_default()}
    on.click={
      pressed = copy paper
      browser.event_of(event.handle)?.current_target?.as<HTMLElement>()
        ?.focus(focus_visible: false, prevent_scroll: true)
      await next_draw()
      await on.choose(pressed)
    }
  >
    children()
  </button>
}
