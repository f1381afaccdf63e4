@import "stet/look";
@palette { color: #e3c567 }

:root {
  --font-size: 14px; --serif: "Iowan Old Style", "Palatino Linotype", Palatino, Georgia, serif;
  /* The page's background, which is also band_color in src/picture/picture.stet. */
  --night-channels: 14 23 18; --night: rgb(var(--night-channels));
}
html, body { margin: 0; background: var(--night); }
main {
  --ink: #ecefdf; --faint: #9cae9b; --line: #26352b; --taken: #ff9ec4;
  display: grid; grid-template-columns: 1fr 340px; height: 100dvh; color: var(--ink); background: var(--night);
}

/* These are the body colors in src/picture/plumage.stet. */
.of-drongo { --species: #b977ff; }
.of-shrike { --species: #ff5a52; }
.of-tit { --species: #45c8ff; }
.of-babbler { --species: #ffb62e; }
.of-warbler { --species: #e4f5dc; }

/* The forest, and what floats over it */
.forest { position: relative; overflow: hidden; }
.forest canvas { position: absolute; inset: 0; width: 100%; height: 100%; touch-action: none; cursor: crosshair; }
.forest .alert { position: absolute; inset: 40% 1rem auto; pointer-events: none; }
.forest footer {
  position: absolute; inset: auto 0 0; display: flex; flex-wrap: wrap; gap: 0.4rem 1rem; align-items: center;
  padding: 2rem 1.1rem 0.8rem; background: linear-gradient(transparent, #060c08cc); pointer-events: none;
}
.hint {
  position: absolute; inset: 0.8rem 0.8rem auto; width: fit-content; margin: 0 auto; padding: 0.3rem 0.9rem;
  border-radius: 1rem; background: rgb(var(--night-channels) / 81.6%); text-align: center; pointer-events: none;
}
canvas:focus-visible { outline-offset: -3px; }
canvas:focus-visible ~ .hint .for-pointer, canvas:not(:focus-visible) ~ .hint .for-keys { display: none; }
.news { flex: 1 1 20rem; margin: 0; font: italic 1.1rem/1.3 var(--serif); text-shadow: 0 1px 4px black; }

.controls { display: flex; gap: 0.4rem; pointer-events: auto; }
.controls [aria-pressed="true"] { color: var(--night); background: var(--ink); }

/* The notebook */
aside { display: flex; flex-direction: column; gap: 0.5rem; padding: 0.5rem 0.9rem; overflow-y: auto; border-left: 1px solid var(--line); }
aside h1 { margin: 0 0 0.15rem; font: 400 1.45rem/1.1 var(--serif); color: #f4e7b8; }
aside h2 { margin: 0 0 0.1rem; font-size: 0.68rem; font-weight: 600; letter-spacing: 0.1em; text-transform: uppercase; color: #d3c48d; }
aside p { margin: 0; font-size: 0.74rem; line-height: 1.3; color: var(--faint); }

.standings { border: 0; background: none; }
.standings tr { background: none; box-shadow: none; }
.standings table { width: 100%; min-width: 0; }
.standings :is(th, td) { height: auto; padding: 0 0 0 0.4rem; border-color: var(--line); background: none; font-size: 0.8rem; }
.standings :is(th, td):first-child { padding-left: 0; }
.standings td:nth-child(2) { width: 40%; }
.standings th { font-size: 0.7rem; color: var(--faint); }
.name { display: grid; gap: 0; justify-content: start; width: 100%; padding: 0.05rem 0.3rem; border-radius: 4px; line-height: 1.05; white-space: nowrap; cursor: pointer; }
.name:hover { background: var(--line); }
.name[aria-pressed="true"] { box-shadow: inset 0 0 0 1px var(--species); }
.name b { color: var(--species); font-weight: 600; }
.name small { font-size: 0.68rem; color: var(--faint); }

.trust { display: flex; align-items: center; gap: 0.3rem; min-width: 4.6rem; }
.track { position: relative; display: flex; flex: 1; height: 6px; border-radius: 3px; background: var(--line); }
.fill { border-radius: 3px; background: var(--species); }
.figure { width: 2.3rem; text-align: right; font-variant-numeric: tabular-nums; }

.chart { display: block; width: 100%; margin-top: 0.3rem; }
.chart polygon { fill: #142019; }
.chart text { font-size: 10.5px; fill: var(--faint); }
.chart :is(circle, .key) { fill: var(--taken); }
.chart rect { fill: #364338; shape-rendering: crispEdges; }
.chart polyline { fill: none; stroke: var(--species); stroke-width: 1.6; stroke-linejoin: round; }

aside .doing { font-size: 0.85rem; color: var(--ink); }
.doing b { color: var(--species); }
.mind { display: grid; grid-template-columns: auto 1fr; gap: 0 0.7rem; margin: 0.1rem 0; font-size: 0.75rem; line-height: 1.25; }
.mind dt { font-size: inherit; color: var(--faint); }
.mind dd { margin: 0; }
.doubt { position: absolute; inset-block: -4px; width: 2px; background: white; box-shadow: 0 0 0 1px var(--night); }

.tally { display: grid; grid-template-columns: repeat(4, 1fr); gap: 0; margin: 0; }
.census { display: flex; flex-wrap: wrap; justify-content: space-between; gap: 0 0.3rem; margin: 0; white-space: nowrap; }
:is(.tally, .census) div { display: flex; flex-direction: column-reverse; }
:is(.tally, .census) dt { font-size: 0.7rem; color: var(--faint); }
:is(.tally, .census) dd { margin: 0; font-size: 1rem; line-height: 1.2; font-variant-numeric: tabular-nums; }
.tally dd { color: #cdf27a; }
.census .taken dd { color: var(--taken); }

.what-if { display: grid; grid-template-columns: 1fr auto; gap: 0.2rem 0; align-items: center; }
.what-if :is(h2, .experiment:first-of-type) { grid-column: 1 / -1; }
.experiment { margin: 0; font-size: 0.8rem; }

/* Screens

   The rules above put the notebook beside the forest, and the news and buttons over its front edge.
   Three questions change that. No two set the same thing on one screen, so their order doesn't matter.

   1. Is it upright?              The notebook goes below the forest.
   2. Is it up to 870 wide?       The buttons are compact.
   3. What size is it?
      A phone                     The news has a box.
        upright                     The hint is small, and the notebook is roomier.
        sideways, under 640 wide    The hint is small, and the news and buttons have a strip below.
      A tablet or larger          The switches stay in view.
        upright                     The notebook has two columns.
      Between the two             Nothing more changes.
*/

/* 1. Beside the notebook, an upright screen's forest would be a narrow strip. */
@media (orientation: portrait) {
  main { grid-template: 58dvh minmax(0, 1fr) / minmax(0, 1fr); }
  aside { border-left: 0; }
}

/* 2. Where the forest is narrow, the six buttons still share one row. */
@media (max-width: 870px) {
  .controls { gap: 0.25rem; }
  .controls .icon { flex: none; }
  .controls button:not(.icon) { flex: 0 1 auto; padding: 0 0.4rem; font-size: 0.8rem; line-height: 1.1; white-space: normal; }
  .controls button:not(.icon) svg { display: none; }
}

/* 3. On a phone, held either way, the birds are right behind the news. */
@media (max-width: 760px), (max-height: 500px) {
  .forest footer { padding: 0 0.6rem 0.6rem; }
  .news { padding: 0.3rem 0.6rem; border-radius: 0.5rem; background: var(--night); font-size: 0.85rem; text-shadow: none; }

  @media (orientation: portrait), (max-width: 639px) {
    .hint { padding-inline: 0.6rem; font-size: 0.72rem; }
  }

  @media (orientation: portrait) {
    aside { gap: 0.9rem; }
    .name { padding-block: 0.3rem; }
    .what-if { row-gap: 0.45rem; }
  }

  /* Here the forest is narrower than the buttons, so the strip runs below both columns. */
  @media (orientation: landscape) and (max-width: 639px) {
    main { grid-template-rows: calc(100dvh - 4rem); }
    .forest { overflow: visible; }
    .forest footer { position: fixed; flex-wrap: nowrap; gap: 0.4rem; background: none; }
    .news { padding-block: 0; line-height: 1.1; }
    .controls { flex: none; width: min-content; }
  }
}

/* 3. On a tablet or larger, the notebook fits in 720 pixels, but a wider font or a shorter window makes it scroll. */
@media (min-width: 761px) and (min-height: 560px) {
  .what-if { position: sticky; bottom: 0; background: var(--night); box-shadow: 0 0.5rem var(--night); }

  @media (orientation: portrait) {
    aside { display: grid; grid-template: repeat(4, auto) / 1fr 1fr; grid-auto-flow: column; column-gap: 2rem; align-content: start; }
    aside section:first-of-type { grid-row: span 3; }
  }
}
