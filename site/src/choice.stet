// A row of buttons, of which one is pressed.
pub view Choice<T: Equal + Owned + Copy>(
  title: Str,
  options: [T],
  chosen: T,
  label: view(T),
  on.choose: T,
) {
  <div class="choice">
    <span>{title}</span>
    <div class="segmented" role="group" aria-label={title}>
      for i, option in options key i {
        <button aria-pressed={option == chosen} on.click={on.choose(option)}>label(option)</button>
      }
    </div>
  </div>
}
