.verdict .success { display: flex; align-items: center; gap: .35rem }

.pairs { display: flex; flex-wrap: wrap; gap: 3px; margin: 0; padding: 0; counter-reset: position }
.pairs li {
  display: grid;
  min-width: 2.7rem;
  max-width: 100%;
  overflow-x: auto;
  gap: 1px;
  padding: .15rem;
  border: 1px solid var(--border);
  border-radius: 4px;
  background: white;
  font: 1rem/1.6 var(--font-heading);
  text-align: center;
  white-space: nowrap;
  counter-increment: position;
}
.pairs li::before {
  content: counter(position);
  color: var(--muted-foreground);
  font: .7rem/1.6 var(--font-sans);
}
.pairs .unanswered { border: 1px dashed #a86a00; background: #fff3d6 }

.missing { color: #855400 }
.oblique { padding: 0 .15rem; border-radius: 3px; background: #dfe8f3 }
