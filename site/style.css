@import "stet/look";

@palette { color: #1d4a86; gray: warm }

/* The book is printed in black and red. Whatever the reader can change is in blue, like her pen. */
:root {
  --paper: #f6eeda;
  --plate: #faf4e4;
  --ink: #2a2118;
  --faded: #66563f;
  --rule: #b9a784;
  --red: #9c2f1c;
  --pen: #1d4a86;
  --font-sans: "Iowan Old Style", "Palatino Linotype", Palatino, "Times New Roman", "Liberation Serif", serif;
  --font-heading: var(--font-sans);
  --radius: 2px;
}

body {
  background: var(--paper);
  box-shadow: inset 0 0 9rem #b08f4a38;
  color: var(--ink);
}

/* The page */

.book {
  --margin: 11.5rem;
  display: grid;
  grid-template: "head head" auto "title plate" auto "text plate" 1fr / minmax(0, 1fr) clamp(22rem, 35vw, 30rem);
  column-gap: 2.75rem;
  max-width: 84rem;
  margin: 0 auto;
  padding: 1rem 2.25rem 4rem;
  font-size: 1.15rem;
  font-variant-numeric: lining-nums tabular-nums;
  line-height: 1.55;
  color: var(--ink);
  background: none;
}

.title, article { padding-left: var(--margin) }
article { grid-area: text }

.running-head {
  grid-area: head;
  display: flex;
  align-items: baseline;
  gap: 2rem;
  margin-bottom: 1.5rem;
  border-bottom: 3px double var(--ink);
  font-size: 1rem;
  font-variant-caps: small-caps;
  letter-spacing: 0.06em;
}

.running-head .series { flex: 1; letter-spacing: 0.14em }
.running-head div { display: flex; gap: 1rem }
.running-head button { padding-block: 0.4rem }

button.plain { font: inherit; letter-spacing: inherit; color: var(--pen); cursor: pointer }
button.plain:hover { text-decoration: underline; text-underline-offset: 0.2em }
button.plain:disabled { color: var(--faded); opacity: 0.5; cursor: default; text-decoration: none }

button.plain[aria-pressed=true] {
  color: var(--ink);
  text-decoration: underline 2px var(--red);
  text-underline-offset: 0.25em;
}

.title { grid-area: title; position: relative; min-height: 9.5rem }
.title h1 { margin: 1.2rem 0 0.4rem; font-size: clamp(2rem, 3.9vw, 3.2rem); font-weight: 400; line-height: 1.1 }
.title p { margin: 0; font-style: italic; color: var(--faded) }
.title p::after { content: ""; display: block; width: 5rem; margin-top: 1.2rem; border-top: 2px solid var(--red) }

.examples {
  position: absolute;
  inset: 0 auto auto 0;
  display: grid;
  justify-items: end;
  width: calc(var(--margin) - 1.75rem);
  font-size: 0.95rem;
  line-height: 1.6;
}

h2 { margin: 0; font: inherit; font-variant-caps: small-caps; font-weight: 700; letter-spacing: 0.04em; color: var(--red) }

/* The prose, in which each heading runs into its paragraph. */

section { margin-top: 1.6rem }
section p { margin: 0.6rem 0 0 }
section > h2, section > h2 + p { display: inline }
section > h2 { margin-right: 0.5em }
#problem { margin-top: 0.6rem; font-size: 1.22rem; line-height: 1.7 }

.note {
  float: left;
  clear: left;
  width: calc(var(--margin) - 1.75rem);
  margin: 0.35rem 0 0.75rem calc(-1 * var(--margin));
  font-size: 0.92rem;
  font-style: italic;
  line-height: 1.35;
  text-align: right;
  color: var(--faded);
}

.conclusion em { color: var(--red) }

.equation { text-align: center }
.fraction { display: inline-grid; vertical-align: middle; line-height: 1.3 }
.fraction > :last-child { border-top: 1px solid }

.sum { display: block; max-width: 26rem; margin: 0.7rem auto }
.sum div { display: flex; align-items: baseline; gap: 0.4rem }
.sum dt, .sum dd { margin: 0; font: inherit; color: inherit }
.sum dt { flex: 1; display: flex; align-items: baseline; gap: 0.4rem }
.sum dt::after { content: ""; flex: 1; border-bottom: 2px dotted var(--rule) }
.sum dd { white-space: nowrap }
.sum div:last-child { margin-top: 0.2rem; padding-top: 0.15rem; border-top: 1px solid }
.sum div:last-child dd { font-weight: 700 }

/* Her numbers and choices */

.hers { color: var(--pen) }
.stop { color: var(--ink) }
.unbroken { white-space: nowrap }

.entry {
  display: inline-block;
  font: inherit;
  white-space: nowrap;
  color: var(--pen);
  cursor: ew-resize;
  touch-action: pan-y pinch-zoom;
  -webkit-user-select: none;
  user-select: none;
}

/* Until a field has the focus, a press goes to its label, so that a drag doesn't select its text. */
.entry input:not(:focus) { pointer-events: none }
.entry input { -webkit-user-select: text; user-select: text; touch-action: inherit }
.entry.dragged { background: #1d4a8622; box-shadow: 0 0 0 3px #1d4a8622 }

.entry input, article select {
  display: inline-block;
  height: auto;
  min-height: 0;
  padding: 0;
  border: 0;
  border-bottom: 1.5px dotted;
  border-radius: 0;
  background: none;
  box-shadow: none;
  font: inherit;
  line-height: 1.2;
  color: var(--pen);
  vertical-align: baseline;
}

.entry input { width: calc(var(--figures) * 1ch); min-width: 1ch; max-width: 12ch; text-align: center }

article select {
  width: auto;
  padding-right: 0.7em;
  appearance: none;
  background: conic-gradient(from -35deg at 50% 100%, currentColor 70deg, transparent 0) right 60% / 0.5em 0.33em no-repeat;
  cursor: pointer;
}

@supports (field-sizing: content) {
  .entry input, article select { width: auto; field-sizing: content }
}

.entry:hover input, .entry input:focus, article select:hover { background-color: #1d4a8618 }

/* The plate, which holds the answer */

.plate {
  --verdict: var(--ink);
  grid-area: plate;
  position: sticky;
  top: 1rem;
  align-self: start;
  padding: 1rem 1.25rem;
  border: 1px solid var(--ink);
  outline: 1px solid var(--rule);
  outline-offset: -5px;
  background: var(--plate);
}

.verdict-good { --verdict: #2c6136 }
.verdict-spoiled, .verdict-disagree, .verdict-no_tolerance { --verdict: var(--red) }

.answer { display: flex; align-items: baseline; gap: 0.6rem }
.headline { margin: 0; font-size: 1.9rem; font-style: italic; line-height: 1.25; color: var(--verdict) }
.advice p { margin: 0.2rem 0 0; line-height: 1.4 }
.advice .caution { font-size: 1rem; font-style: italic; color: var(--red) }

/* While a number is half typed, the answer is still that of the old one. */
.book:has(.pending) :is(.pinned > *, .advice) { opacity: 0.4 }

/* The buttons by the answer, and their dialog */

.follow-ups { display: flex; flex-wrap: wrap; gap: 0.3rem 0.75rem; margin-top: 0.7rem }

:is(.follow-ups, dialog) :is(button, input) {
  border: 1px solid;
  background: none;
  box-shadow: none;
  font: inherit;
  font-size: 1rem;
  color: var(--pen);
}

:is(.follow-ups, dialog) button:enabled:hover { background: #1d4a8618 }

dialog { width: 23rem; border: 1px solid var(--ink); background: var(--plate); color: var(--ink) }
dialog form { gap: 0.4rem }
.supposed { margin: 0 0 0.3rem; font-size: 1rem; line-height: 1.35; color: var(--ink) }
dialog label { font: inherit; font-size: 1rem }
dialog input[aria-invalid=true] { border-color: var(--red) }

/* A refusal's line is always there, so that the buttons don't move as she reaches for one. */
.refusal, .no-room { min-height: 1.4em; margin: 0; font-size: 0.92rem; font-style: italic; line-height: 1.4; color: var(--red) }

@media (max-width: 25rem) {
  .refusal { min-height: 2.8em }
}

/* The figures */

figure { margin: 0 }
figure svg { display: block; width: 100%; overflow: visible; font-size: 15px }
figcaption { margin-top: 0.5rem; font-size: 0.92rem; line-height: 1.35; text-align: center; text-wrap: balance; color: var(--faded) }
figcaption b { font-variant-caps: small-caps; color: var(--ink) }
#band-figure { margin-bottom: 0.7rem; padding-bottom: 0.7rem; border-bottom: 1px solid var(--rule) }

.patterns { position: absolute; width: 0; height: 0 }

/* An outline in the paper's color keeps words clear of the lines that they cross. */
svg text { fill: currentColor; stroke: var(--ground, var(--paper)); stroke-width: 5; stroke-linejoin: round; paint-order: stroke }
svg text[text-anchor=middle] { stroke-width: 8 }
.plate svg { --ground: var(--plate) }
svg .aside { font-size: 14px; font-style: italic; color: var(--faded) }
svg .red { color: var(--red) }
svg :is(.faint, .thin, .thick, .dashed, .center-line, .hatched, .to-come) { fill: none; stroke: currentColor; stroke-width: 0.8 }
svg .faint { color: var(--rule); stroke-width: 0.6 }
svg .thick { stroke-width: 1.5 }
svg .solid { fill: currentColor }
svg .shaded { fill: url(#shade) }
svg .hatched { fill: url(#hatch); stroke-width: 1.2 }
svg .arrow { marker-end: url(#arrow); stroke-width: 1 }
svg .outside { fill: #dd7a5e }
svg .inside { fill: #cddbb4 }
svg .earlier { fill: var(--faded); stroke: var(--faded); stroke-width: 0.5 }
svg .to-come { stroke-width: 1.1; stroke-dasharray: 3 2 }
svg .dashed { stroke-dasharray: 5 3 }
svg .funnel { fill: #efc79a; stroke: currentColor; stroke-width: 0.8 }
svg .mercury { stroke: var(--red); stroke-width: 4.5 }
#cooling-figure { margin: 1.2rem 0 }

#vignette { margin-bottom: 0.8rem; padding-bottom: 0.6rem; border-bottom: 1px solid var(--rule) }
svg .tinted { --tint: #e8844a; fill: color-mix(in srgb, var(--tint) var(--depth), var(--plate)); stroke: var(--ink); stroke-width: 1.3; stroke-linejoin: round }
svg .tinted.cold { --tint: #5f9cc9 }
svg .knurled { fill: url(#knurl); stroke-width: 0.8 }
svg .center-line { stroke-dasharray: 12 3 2 3 }

/* The tables, and the last word */

#forecast, #rates { margin-top: 2.5rem }
.ruled > div { margin: 0.8rem 0 0.4rem; border: 0; border-block: 3px double var(--ink); border-radius: 0; background: none }
.ruled :is(table, tr, th, td) { height: auto; border: 0; background: none; box-shadow: none; font: inherit; color: inherit }
.ruled :is(th, td) { padding: 0.12rem 0.4rem; font-size: 0.94em }
.ruled th { border-bottom: 1px solid var(--ink); font-style: italic; white-space: normal }
#rates td:first-child, :is(#earlier, #forecast) td { white-space: normal }
#earlier :is(th, td) { padding: 0.3rem; font-size: 0.85em; line-height: 1.15 }
#earlier th:is(:nth-child(-n+2), :nth-child(4)) { width: 1px }
#rates > button { font-size: 0.95rem }

article > footer {
  margin-top: 2.5rem;
  font-size: 0.95rem;
  font-style: italic;
  text-align: center;
  text-wrap: balance;
  color: var(--faded);
}

article > footer::before { content: "* * *"; display: block; letter-spacing: 0.4em; color: var(--red) }

/* Other sizes of page */

/* The engraving gives way, so that the answer stays in sight. */
@media screen and (max-height: 44rem) {
  #vignette { display: none }
}

/* Earlier readings make the plate taller, and its buttons have to stay in sight too. */
@media screen and (max-height: 50rem) {
  .plate:has(.earlier) #vignette { display: none }
}

/* With no room for a margin, the notes are cut into the text. */
@media (max-width: 70rem) {
  .book { --margin: 0rem; column-gap: 1.75rem; padding-inline: 1.5rem; font-size: 1.08rem }
  .title { min-height: 0 }
  .title h1 { margin-top: 0 }
  .title p::after { display: none }
  .examples { position: static; display: flex; flex-wrap: wrap; gap: 0 1rem; width: auto; margin: 0.7rem 0; line-height: 1.9 }

  .note {
    float: right;
    clear: right;
    width: 38%;
    margin: 0.3rem 0 0.4rem 0.7rem;
    padding-left: 0.6rem;
    border-left: 1px solid var(--rule);
    font-size: 0.85rem;
    text-align: left;
  }

  section, figure, .equation, .sum, .ruled > div { clear: both }
  #problem { font-size: 1.15rem; line-height: 1.85 }
  #problem .note { float: none; width: auto; margin: 0.4rem 0 0.6rem }
}

/* In one column, the band and the verdict are pinned above the text, clear of a dragging hand. */
@media (max-width: 46rem) {
  .book { display: block; max-width: 36rem; padding: 0.25rem 1rem 3rem }
  .running-head { justify-content: space-between; gap: 1rem; margin-bottom: 1rem }
  .series, #vignette { display: none }
  .title h1 { font-size: clamp(1.7rem, 9vw, 2.4rem) }
  .title p { font-size: 0.92rem }
  .plate { display: contents }
  .pinned { margin: 0 -1rem; padding: 0.4rem 1rem; border-block: 1px solid var(--ink); background: var(--plate) }
  #band-figure { max-width: 21rem; margin: 0 auto; padding: 0; border: 0 }
  #band-figure figcaption { margin-top: 0.1rem; font-size: 0.75rem }
  .answer { justify-content: center }
  .headline { font-size: 1.45rem }
  .advice { min-height: 4.4em; margin-top: 0.5rem }
  .sum { font-size: 1rem }
  #cooling-figure :is(svg, .aside) { font-size: 18px }
  .ruled :is(th, td) { padding: 0.3rem 0.15rem; font-size: 0.85em }
  #earlier :is(th, td) { padding-inline: 0.15rem; font-size: 0.8em }
}

@media screen and (max-width: 46rem) and (min-height: 34rem) {
  html { scroll-padding-top: 17rem }
  .pinned { position: sticky; top: 0; z-index: 5 }
}

@media print {
  body { background: none; box-shadow: none }
  .running-head div, .examples, .follow-ups, #problem .note, #earlier button, #rates > button { display: none }
  .plate { position: static }
  figure, .sum { break-inside: avoid }
}
