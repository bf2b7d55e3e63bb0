@import "stet/look";

@palette { color: #b9a3dc; buttons: ink }

:root {
  --serif: "Iowan Old Style", Palatino, Georgia, "Liberation Serif", serif;
  --font-heading: var(--serif);
  --small-print: 0.85rem var(--font-sans);
  --night: #17141f;
  --paper: #f1e9df;
  --faint: #aca2b8;
  --edge: #3a3348;
  --gold: #eec372;
  --rose: #f2a0a0;
  --nacre: linear-gradient(115deg, #fdeef0, #ebe6fb 40%, #dcf3f0 70%, #fdf4df);
}

:root, body { background: var(--night); color: var(--paper) }

/* The picture is as large as it can be while its caption still fits in the window. */
main {
  display: grid;
  grid-template-columns:
    minmax(0, clamp(30rem, (100dvh - 15.5rem) * 4 / 3, 64rem))
    clamp(23rem, 37.5vw, 30rem);
  justify-content: center;
  gap: 1rem 2.5rem;
  padding: 1rem 1.75rem;
  background: none;
  color: inherit;
}

main > header { grid-column: 1 / -1; display: flex; align-items: center; gap: 0.5rem 2rem }

h1 {
  font: italic 1.5rem var(--serif);
  letter-spacing: 0;
  white-space: nowrap;
  background: var(--nacre);
  background-clip: text;
  color: transparent;
}

.years {
  flex: 1;
  display: flex;
  margin: 0;
  padding: 0;
  list-style: none;
  font-size: 0.68rem;
  line-height: 1;
  color: var(--faint);
  background: linear-gradient(var(--edge) 0 0) center 0.32rem / 90% 1px no-repeat;
}

.years li { flex: 1; display: grid; justify-items: center; gap: 0.3rem; margin: 0 }

.years li::before {
  content: "";
  box-sizing: border-box;
  width: 0.7rem;
  height: 0.7rem;
  border: 1px solid #6d6382;
  border-radius: 50%;
  background: var(--night);
}

.years .past::before { border: 0; background: var(--nacre) }
.years [aria-current="step"] { color: var(--gold) }

.years [aria-current="step"]::before {
  border: 0;
  background: var(--gold);
  box-shadow: 0 0 0.6rem var(--gold);
}

figure { position: sticky; top: 1rem; align-self: start; margin: 0 }

canvas {
  display: block;
  width: 100%;
  width: round(down, 100%, 4px);  /* A whole number of pixels each way keeps it sharp. */
  height: auto;
  aspect-ratio: 4 / 3;
  border-radius: 1rem;
}

figcaption { margin-top: 0.9rem; color: inherit }
.story { margin-top: 0.3rem; font: 1.12rem / 1.42 var(--serif) }

.story mark {
  padding: 0;
  background: none;
  color: var(--gold);
  text-decoration: underline dotted;
  text-underline-offset: 0.2em;
}

.gold-note, .contrast-note {
  margin-top: 0.4rem;
  font: var(--small-print);
  color: var(--faint);
}

.contrast-note { display: none }

h3, .chapter hgroup p, cite, dt, .detail > span, .standings > p {
  font: 600 0.68rem / 1.3 var(--font-sans);
  letter-spacing: 0.1em;
  text-transform: uppercase;
  color: var(--faint);
}

/* The column of words and choices */

.chapter {
  display: flex;
  flex-direction: column;
  gap: clamp(0.7rem, 4dvh - 1.1rem, 1.3rem);
  min-width: 0;
  outline: none;
}

.chapter > p, .rules { margin: 0; font: 1.1rem / 1.42 var(--serif) }
.chapter > .reaction { font-size: 1.35rem }
.chapter > [role="alert"] { color: var(--rose) }
.chapter h2 { margin: 0; font: 2rem / 1.1 var(--serif); outline: none }

blockquote { margin: 0; padding: 0 0 0 0.9rem; border-left: 2px solid var(--gold); color: inherit }
blockquote p { margin: 0; font: italic 1.2rem / 1.3 var(--serif) }

.rules {
  display: grid;
  gap: 0.6rem;
  margin: 0;
  padding: 1rem 0 1rem 1.2rem;
  border-block: 1px solid var(--edge);
}

.rules strong { color: var(--gold); font-weight: inherit }

.go-on {
  flex: none;
  align-self: start;
  height: 2.75rem;
  padding: 0 1.5rem;
  border: 0;
  border-radius: 2rem;
  background: var(--nacre);
  color: var(--night);
  font: 600 1.1rem var(--serif);
}

.go-on:hover { box-shadow: 0 0 1.4rem #e6dcff55 }
.chapter > footer { display: flex; align-items: center; gap: 1rem }

.chapter > footer p, .chapter > :is(.aside, .keepers-key) {
  font: var(--small-print);
  color: var(--faint);
}

/* How the listeners stand */

.standings { display: grid; gap: 0.25rem; font: var(--small-print); color: var(--faint) }
.standings ul { display: grid; margin: 0; padding: 0; list-style: none }
.standings ul:has(.reasons) { gap: 0.6rem }
.standings :is(p, li) { margin: 0 }
.standings strong { margin-right: 0.4rem; font: 1.1rem var(--serif); color: var(--paper) }
.reasons { display: block }

/* Choosing a version of each detail */

.chapter > .doubt { margin-top: -0.5rem; font: var(--small-print); color: var(--rose) }
.details { margin-inline: -0.5rem }

.detail {
  display: grid;
  grid-template-columns: 4.2rem repeat(3, minmax(0, 1fr));
  align-items: center;
  gap: 0.25rem 0.35rem;
  padding: 0.25rem 0.5rem;
}

.detail.minded {
  margin-block: 0.2rem;
  padding-block: 0.45rem 0.3rem;
  border-radius: 0.8rem;
  background: #282235;
}

.hint { grid-column: 2 / -1; font: italic 1rem / 1.3 var(--serif); color: var(--rose) }

/* A choice is a button that changes the draft: a version, or "As Robin heard it". */
.choice {
  position: relative;
  display: flex;
  flex-direction: column;
  gap: 0;
  height: auto;
  min-height: 2.9rem;
  padding: 0.5rem 0.2rem 0.2rem;
  border: 1px solid #6d6382;
  border-radius: 0.6rem;
  background: none;
  box-shadow: none;
  color: inherit;
  font: 1.02rem / 1.2 var(--serif);
  white-space: normal;
}

.choice small { font: 0.68rem var(--font-sans); color: inherit; opacity: 0.75 }
.version.stretch { border-style: dashed }
.version.rehearsed { border-color: var(--gold); color: var(--gold) }

/* The rules below outrank `.choice:hover`, so a chosen version has to ask for this edge by name. */
.choice:hover, .version[aria-pressed="true"]:hover { border-color: var(--paper) }

.version:disabled { border-color: #3a334880; opacity: 1 }
.version:disabled > span { opacity: 0.5 }
.version:disabled > small { opacity: 0.38 }

.choice[aria-pressed="true"] {
  border-color: transparent;
  background: var(--paper);
  color: var(--night);
}

.version:not(.remembered)[aria-pressed="true"] { background: var(--gold) }

.smudge {
  width: 55%;
  height: 0.5rem;
  margin-block: 0.36rem;
  border-radius: 50%;
  background: var(--faint);
  filter: blur(4px);
}

/* The marks sit on a version's edge, so that they take no room from the choices. */
.keepers { position: absolute; top: -0.45rem; right: 0.15rem; display: flex }

.initial {
  display: inline-block;
  width: 1rem;
  border-radius: 50%;
  box-shadow: 0 0 0 1px var(--night);
  color: var(--night);
  font: 700 0.68rem / 1rem var(--font-sans);
  text-align: center;
}

.initial.robin { background: #8fce9b }
.initial.sam { background: #a3bcec }
.initial.okafor { background: #ec9dbd }
.initial.wren { background: #c9adea }
.keepers-key { display: flex; flex-wrap: wrap; gap: 0.25rem 0.6rem }

/* Choosing all of a listener's version */

.as-heard { display: grid; grid-template-columns: repeat(2, minmax(0, 1fr)); gap: 0.35rem }
.as-heard .choice { min-height: 2.5rem; padding: 0.15rem 0.3rem }

/* On a laptop their row comes out of the gaps, so that "Tell it this way" stays in view. */
@media (width >= 56rem) and (height >= 37rem) {
  .chapter:has(.as-heard) { gap: clamp(0.5rem, 8dvh - 3.5rem, 1.3rem) }
}

/* Being contradicted */

.objections { display: grid; gap: 0.25rem; margin: 0; padding: 0 0 0 1rem; list-style: none }
.objections li { display: flex; align-items: center; gap: 0.5rem }
.objections q { flex: 1; font: 1.1rem var(--serif); color: var(--rose) }

/* What a telling changed */

.changes {
  display: grid;
  gap: 0.6rem;
  margin: 0;
  padding: 0;
  list-style: none;
  color: var(--faint);
}

.changes:empty { display: none }
.changes li { position: relative; padding-left: 1.9rem }
.changes strong { display: block; font: 1.1rem var(--serif); color: var(--gold) }

.changes li::before {
  content: "";
  position: absolute;
  inset: 0.5rem auto auto 0;
  width: 1.1rem;
  height: 1.1rem;
  border: 1px dashed var(--gold);
  border-radius: 50%;
}

.changes .set strong { color: var(--paper) }
.changes .set::before { border: 0; background: var(--nacre); box-shadow: 0 0 0.7rem #e6dcff80 }

.sting { margin-block: 0.6rem; font-weight: normal; color: var(--faint) }
.sting progress { width: 100% }

/* Edie's visit */

.reply { min-height: 7rem }
.reply p { font-size: 1.35rem }

.verdicts {
  display: grid;
  grid-template-columns: 7rem 1fr;
  align-items: baseline;
  gap: 0.6rem;
  margin: 0;
  padding-block: 1rem;
  border-block: 1px solid var(--edge);
}

.verdicts dd { margin: 0; font: 1.15rem var(--serif) }
.verdicts del { margin-right: 0.4rem; background: none; color: var(--faint) }
.verdicts ins { background: none; color: var(--gold); text-decoration: none }

/* The sliced pearl */

canvas.sliced { cursor: crosshair; touch-action: pan-y }
[role="tablist"] { gap: 0; margin: 0 }
[role="tab"] { flex: 1; min-width: 0; justify-content: center; padding-inline: 0 }
[role="tabpanel"] { margin: 0; padding: 0 }
.comparison { --row-background: var(--night); --background: var(--night); --card: var(--night) }
.comparison :is(th, td) { padding-inline: 0.4rem; white-space: normal }
.comparison tr:hover { --row-background: #282235 }
.comparison table { table-layout: fixed; width: 100% }
.comparison mark { padding: 0; background: none; color: var(--gold) }
.ring-notes { display: grid; align-items: start; margin-top: 0.6rem }
.ring-notes > * { grid-area: 1 / 1 }
.ring-notes > :not(.shown) { visibility: hidden }
.closing { display: block; margin-bottom: 0.15rem; font: italic 1rem var(--serif) }

@media (prefers-reduced-motion: no-preference) {
  .chapter > * { animation: appear 0.5s }
}

@keyframes appear { from { opacity: 0 } }

/* In a narrow or a short window, the caption follows the chapter, so that new words come first. The
   picture stays in view above them, and leaves room for the masthead, a title and a few lines. */
@media (width < 56rem) or (height < 37rem) {
  main {
    /* The masthead and the picture have the first two rows. */
    --rows-above-chapter: 2;

    /* The prologue has a row for each of its parts, and one for the caption. It has six parts
       when it warns of a save that can't be read. Count again if prologue.stet gets more. */
    --prologue-rows: 7;

    --column: min(100vw - 2rem, clamp(18rem, (100svh - 18.5rem) * 4 / 3, 36rem));
    grid-template-columns: minmax(0, var(--column));
    gap: 0 1.25rem;
    padding: 0.75rem 1rem;
  }

  main > header {
    position: relative;
    z-index: 2;
    flex-wrap: wrap;
    justify-content: space-between;
    gap: 0.5rem;
  }

  main > header, canvas { margin-bottom: 0.8rem }
  h1 { font-size: 1.25rem }
  .years { flex-basis: 100%; order: 1 }
  figure { display: contents }
  canvas { position: sticky; top: 0; z-index: 1; box-shadow: 0 -0.5rem 0 0.8rem var(--night) }
  .chapter { grid-area: 3 / -2 }
  .chapter :is(button, .reply) { scroll-margin-top: calc(var(--column) * 3 / 4 + 0.8rem) }

  figcaption {
    grid-area: 4 / -2;
    margin-top: 1rem;
    padding-top: 0.8rem;
    border-top: 1px solid var(--edge);
  }

  /* There's room for the longest story, or a shorter one would scroll the choices under a finger. */
  main:has(.details, .sliced) figcaption { min-height: 15rem }

  /* The prologue needs its story before you go on. So it shares the page's rows, and its ::before
     keeps one free for the caption, after the heading and the first paragraph. */
  main.prologue { --caption-row: 3 }
  .prologue .chapter::before { content: ""; grid-row: var(--caption-row) }
  .prologue .go-on { justify-self: start }

  .prologue .chapter {
    display: grid;
    grid-template-rows: subgrid;
    grid-row-end: span var(--prologue-rows);
  }

  .prologue figcaption {
    position: relative;
    grid-row: calc(var(--rows-above-chapter) + var(--caption-row));
    margin-block: 0.5rem;
  }

  .story { font-size: 1rem }
  .detail { grid-template-columns: 3.6rem repeat(3, minmax(0, 1fr)) }
  .choice { font-size: 0.92rem }
}

/* Sideways, the picture stays beside the words. */
@media (width >= 40rem) and (height < 37rem) {
  main {
    grid-template-columns: minmax(0, calc((100svh - 5rem) * 4 / 3)) minmax(0, 30rem);

    /* The picture spans to the last row, so there are enough for the prologue, which has the most.
       One more takes up any height that's left over. */
    grid-template-rows: repeat(calc(var(--rows-above-chapter) + var(--prologue-rows)), auto) 1fr;
  }

  main > header { flex-wrap: nowrap }
  .years { flex-basis: 0; order: 0 }
  canvas { grid-area: 2 / 1 / -1; top: 0.75rem; box-shadow: none }
  .chapter :is(button, .reply) { scroll-margin-top: 0.75rem }
}

/* In a window this small, such as one that's zoomed far in, it would hide most of the words. */
@media (width < 40rem) and (height < 26rem) {
  canvas { position: static }
  .chapter :is(button, .reply) { scroll-margin-top: 0 }
}

/* A high-contrast theme replaces the colors, and drops gradients and shadows. Whatever only those
   showed is drawn again here, in the theme's own colors. */
@media (forced-colors: active) {
  /* Left to itself, the browser would put a plate of the page's color behind these words. */
  :is(.story, .comparison) mark {
    forced-color-adjust: none;
    padding-inline: 0.15em;
    box-decoration-break: clone;
    background: CanvasText;
    color: Canvas;
    text-decoration: none;
  }

  .comparison mark { margin-inline: -0.15em }  /* So a cell wraps alike, marked or not. */
  .gold-note { display: none }
  .contrast-note { display: block }
  .choice:enabled small { opacity: 1 }
  .go-on { padding-inline: calc(1.5rem - 2px); border: 2px solid }

  /* A chosen button keeps its own fill, which is faint on a light page. */
  .choice[aria-pressed="true"] {
    forced-color-adjust: none;
    border-color: CanvasText;
    box-shadow: inset 0 0 0 2px CanvasText;
    outline-color: Highlight;
  }

  .years .past::before, .changes .set::before { background: CanvasText }
  .version:disabled > .smudge { background: GrayText; opacity: 1 }

  .years [aria-current="step"]::before {
    background: Highlight;
    outline: 2px solid Highlight;
    outline-offset: 2px;
  }

  .sting progress { outline: 1px solid }
  .sting progress::-webkit-progress-value { background: CanvasText }
  .sting progress::-moz-progress-bar { background: CanvasText }
}
