@import "stet/look";

@palette { color: #a82219; gray: warm }

:root {
  --font-heading: "Noto Serif", Cambria, "Times New Roman", "Liberation Serif", serif;
  --radius: 6px;
  --lacquer: #2b1411;
  --gold: #d9b262;
  --background: light-dark(#fcf8f0, #14100e);
}

/* The frame */

.app {
  min-height: 100dvh;
  display: grid;
  grid-template: auto 1fr / minmax(0, 1fr);
  background: var(--background);
}

.bar {
  display: flex;
  flex-wrap: wrap;
  align-items: center;
  gap: .5rem;
  padding: .6rem 1.1rem;
  background: var(--lacquer);
  color: #f7ead0;
  border-bottom: 2px solid var(--gold);
}
.bar h1 {
  display: flex;
  align-items: center;
  gap: .7rem;
  margin: 0 auto 0 0;
  font-size: 1.3rem;
  font-weight: 500;
}
.bar .ghost { color: inherit }
.bar .ghost:hover { background: #ffffff22 }
.bar :focus-visible { outline-color: var(--gold) }
.chop {
  display: grid;
  place-content: center;
  width: 2.4rem;
  height: 2.4rem;
  border-radius: 4px;
  outline: 1px solid #f7ead0;
  outline-offset: -3px;
  background: #b5271c;
  font-size: .8rem;
  font-style: italic;
  line-height: .95;
  text-align: center;
}

.desk { display: grid; grid-template: "stage" 70dvh "controls" "papers" / minmax(0, 1fr) }
.controls { grid-area: controls }
.stage {
  grid-area: stage;
  display: flex;
  flex-direction: column;
  min-height: 0;
  background: radial-gradient(ellipse at 50% 30%, #f1e7d3, #d9c9aa);
}

/* A phone's bar only has room for the seal, but screen readers still get the title. */
@media (max-width: 40rem) {
  .bar { gap: .15rem; padding-inline: .7rem }
  .bar .title { position: absolute; clip-path: inset(50%) }
}

@media (min-width: 46rem) {
  .desk { grid-template: "controls stage" auto "papers stage" 1fr / 23.5rem minmax(0, 1fr) }
  .stage { position: sticky; top: 0; height: calc(100dvh - 3.8rem) }
}

@media (min-width: 72rem) {
  .app { height: 100dvh }
  .desk {
    min-height: 0;
    grid-template: "controls stage papers" minmax(0, 1fr) / 24.5rem minmax(0, 1fr) 23.5rem;
  }
  .stage { position: static; height: auto }
  .controls, .papers { overflow-y: auto }
}

/* The panels */

.panel { display: grid; grid-template-columns: minmax(0, 1fr); gap: 1.15rem; padding: 1.1rem }
.panel fieldset {
  display: grid;
  grid-template-columns: minmax(0, 1fr);
  gap: .5rem;
  min-width: 0;
  margin: 0;
  padding: 0;
  border: 0;
}
.panel legend { margin-bottom: .4rem; padding: 0; font-size: inherit; font-weight: 600 }
.panel > label > span { font-weight: 600 }
.panel p { margin: 0 }
.panel i {
  margin-left: .25rem;
  color: var(--primary-text);
  font: italic 400 1.05em var(--font-heading);
}
.main-word { height: 3.2rem; font: 1.8rem var(--font-heading) }

.panel h2 { margin: 0; font: 600 1rem var(--font-sans) }
.choice {
  display: flex;
  flex-wrap: wrap;
  align-items: center;
  justify-content: space-between;
  gap: .4rem;
}

.controls [role=tablist] { padding: .4rem 1.1rem 0 }

.tiles { display: grid; grid-auto-flow: column; grid-auto-columns: minmax(0, 1fr); gap: .5rem }
.tiles button {
  display: grid;
  grid-template-columns: minmax(0, 1fr);
  gap: .35rem;
  padding: .45rem;
  border: 1px solid var(--border);
  border-radius: var(--radius);
  background: white;
  text-align: center;
}
.tiles [aria-pressed=true] {
  border-color: var(--primary);
  box-shadow: 0 0 0 1px var(--primary);
  font-weight: 600;
}
.tiles .scroll { height: 6rem }
.swatch { height: 2rem; border: 4px solid var(--silk); background: var(--paper) }

.measures {
  display: grid;
  grid-template-columns: repeat(3, minmax(0, 1fr));
  align-items: end;
  gap: .5rem;
}
.measures label { font-weight: 400 }
.measures input { width: 100%; min-width: 0 }
.measures > button { align-self: end; justify-self: stretch }
.measures > small { grid-column: span 2 }
.measures > .danger { grid-column: 1 / -1; order: 1 }

.stock { display: flex; flex-wrap: wrap; gap: .35rem; margin: 0; padding: 0 }
.stock li {
  display: flex;
  align-items: center;
  padding-left: .6rem;
  border: 1px solid var(--border);
  border-radius: var(--radius);
  background: white;
}

.papers { grid-area: papers }
.papers .panel, .offer { display: grid; grid-template-columns: minmax(0, 1fr); gap: .8rem }
.offer + .offer { margin-top: .6rem }
.papers th:first-child, .papers th:first-child button {
  flex-direction: row;
  justify-content: start;
  text-align: start;
}
.papers .row-link { display: flex; align-items: center; gap: .6rem; white-space: nowrap }
.papers .row-link[aria-current] { color: var(--primary-text); font-weight: 600 }
.silhouette { width: 1.3rem; height: 1.3rem; fill: #cdb98f }
[aria-current] > .silhouette { fill: var(--primary) }

.stage > [role=tablist] {
  flex: none;
  justify-content: center;
  padding-top: .4rem;
  border: 0;
  box-shadow: none;
}
.picture { position: relative; flex: 1; min-height: 0; padding: 0 }
.picture > * { position: absolute; inset: 0 }
.caption {
  margin: 0;
  padding: .4rem .75rem .6rem;
  color: #4d3b26;
  font-size: .85rem;
  text-align: center;
  text-wrap: balance;
}
.measurements {
  inset: .6rem 1rem 0;
  max-width: 32rem;
  margin: 0 auto;
  padding: 1rem 1.2rem;
  overflow-y: auto;
  border-radius: var(--radius);
  background: var(--background);
}
.measurements h3 { margin: 1.2rem 0 .3rem; font-size: 1rem }
.stage > .alert { margin: .75rem .75rem 0 }
.unread { display: flex; align-items: center; justify-content: space-between; gap: .75rem }
.unread button { flex: none }
.apology {
  display: grid;
  justify-items: center;
  gap: .7rem;
  max-width: 30rem;
  margin: auto;
  padding: 1.5rem;
  text-align: center;
}
.stage:has(.apology + .apology) { overflow-y: auto }
.apology > * { margin: 0 }
.apology h2 { font: 1.9rem/1.2 var(--font-heading) }

/* The scroll */

.tint-red { --paper: #d63c28; --ink: #150a08; --silk: #f6e6b8; --seal: #ffe3a3 }
.tint-cream { --paper: #f7efdc; --ink: #1b1512; --silk: #7f2019; --seal: #c22a1c }
.tint-gold { --paper: #ebc35f; --ink: #1b120b; --silk: #25493f; --seal: #ad1f13 }
.tint-indigo { --paper: #1e2a4b; --ink: #eccb7c; --silk: #aebbc4; --seal: #ff8a73 }

.scroll { display: block; width: 100%; height: 100% }
.stage .scroll { filter: drop-shadow(0 6px 9px #3b230f55) }
.paper { fill: var(--paper) }
.silk { fill: var(--silk) }
.piping { fill: none; stroke: #b98d35 }
.cord { fill: none; stroke: #7d1a12 }
.rod { fill: #3d2015 }
.knob { fill: #b98d35 }
.ink { fill: var(--ink); font-family: KaiTi, "Kaiti SC", var(--font-heading) }
.seal { fill: var(--seal); fill-opacity: .12; stroke: var(--seal); stroke-width: 1 }
.seal rect + rect { stroke-width: .35 }
.vacancy {
  fill: none;
  stroke: var(--seal);
  stroke-dasharray: 3 3;
  vector-effect: non-scaling-stroke;
}

/* The guides. Their lengths are millimetres on the paper. */

.guide {
  --paper: white;
  --ink: #c4c4c4;
  --seal: #c22a1c;
  display: block;
  fill: none;
  stroke-width: .2;
}
.guide .paper { stroke: black; stroke-width: .6 }
.guide .margin { stroke: #c22a1c; stroke-dasharray: 4 2 }
.guide .centre { stroke: #999; stroke-dasharray: 8 2 1 2 }
.guide .cells { stroke: #8a8a8a }
.guide .baseline { stroke: #222 }
.guide .cross { stroke-width: .3 }
.guide .seal { fill: none; stroke-width: .35 }

.map { --ink: #8d8d8d; width: 100%; height: 100%; stroke-width: .7 }
.map :is(rect, path) { vector-effect: non-scaling-stroke }
.map .seal { stroke-width: 1 }
.map .tile rect { fill: #2660a40d; stroke: #2660a488 }
.map :is(.tile text, .title) { fill: #1c4c85; font-weight: 700; text-anchor: middle }

/* The printout */

@page { size: portrait; margin: 9mm }

.printout { display: none; color: black }

@media print {
  /* While a notice shows, the look pads the body, which would add a page. */
  html, body { margin: 0; padding: 0; background: white }
  body > :not(.printout) { display: none }
  .printout { display: block }
}

.page { width: 190mm; margin: 0 auto; break-inside: avoid }
.page + .page { break-before: page }

.preview {
  display: grid;
  grid-template: minmax(0, 1fr) auto / minmax(0, 1fr) auto;
  gap: 4mm;
  height: 255mm;
}
.preview > .scroll { grid-column: 1 / -1 }
.preview h2 { --lines: 2; margin: 0 0 1mm; font-size: 20pt; line-height: 1.5 }
.preview p { --lines: 3; margin: 0 0 2mm; font: 12pt/1.35 var(--font-heading) }
.preview .first { margin: 0 }
.preview .dedication { --lines: 16; font-style: italic }
.preview small { display: block }
.preview .syllable { white-space: nowrap }

/* Very long words are cut short here, since the picture has them all. If they stuck out sideways,
   the browser would shrink the guides along with them. */
.preview [lang=vi] {
  display: -webkit-box;
  -webkit-box-orient: vertical;
  -webkit-line-clamp: var(--lines);
  overflow: hidden;
}

.sheet > p { height: 7mm; margin: 0; font-size: 9pt; line-height: 6mm }
.sheet strong { margin-right: 2mm; font-size: 13pt }
.sheet > svg { max-width: none; outline: .1mm dotted #999 }
.sheet > .ruler {
  box-sizing: border-box;
  width: 100mm;
  margin-top: 2mm;
  border: solid black;
  border-width: 0 .3mm .6mm;
  text-align: center;
}
