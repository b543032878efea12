.book { width: 54rem; max-width: calc(100vw - 2rem) }
h2 { margin: 0; font-size: 1.5rem }

.phrases {
  display: grid;
  grid-template-columns: repeat(auto-fill, minmax(14.5rem, 1fr));
  gap: .7rem;
}
.phrases button {
  display: grid;
  grid-template-columns: minmax(0, 1fr);
  gap: .25rem;
  padding: .8rem .5rem;
  border: 1px solid #e2d3ae;
  border-radius: var(--radius);
  background: var(--paper);
  text-align: center;
}
.phrases button:is(:hover, :focus-visible) { --ink: var(--primary); border-color: var(--primary) }
.phrases svg { width: 100%; height: 4.6rem }
.phrases strong { color: var(--primary-text) }
.phrases span { font: italic .95rem/1.35 var(--font-heading) }
