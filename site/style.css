/* The page has four layouts, and a window is in just one of them.

     floating   over 720 wide and over 520 high     The panels float over the picture.
     low        over 720 wide, at most 520 high     The same, with smaller panels.
     column     520 to 720 wide, at most 480 high   A phone on its side. The panels are on the left.
     bars       any other window up to 720 wide     An upright phone. They're at the top and bottom.

   The plain rules give the floating layout. The other layouts follow, and each changes only those
   rules, never another layout's. Last come the thin rack and the cursor's label.

   src/scene/frame.stet places the picture round the panels, so it has its own copy of these limits
   and of the panels' sizes. Change the two files together. */
@import "stet/look";

@palette { color: #b93f28; gray: warm }

:root {
  --font-heading: "Iowan Old Style", "Palatino Linotype", Palatino, Georgia, "Liberation Serif", serif;
  --paper: #fffaee;
  --ink: #33302e;
  --jade: #23665f;
  --cane: #a9b53c;
  --label-font-size: 0.85rem;
}

/* The canvas fills the window, and everything else floats over it. */
main {
  position: fixed;
  inset: 0;
  overflow: hidden;
  color: var(--ink);
  user-select: none;
}

main > canvas {
  position: absolute;
  width: 100%;
  height: 100%;
  touch-action: none;
}

main > footer {
  position: absolute;
  inset: auto 0.75rem 0.75rem;
  display: grid;
  grid-template-columns: 100%;
  justify-items: center;
  gap: 0.5rem;
  pointer-events: none;
}

.panel {
  background: var(--paper);
  border-radius: 14px;
  box-shadow: 0 1px 2px #2a1c1030, 0 6px 20px #2a1c1026;
  pointer-events: auto;
}

/* The tools */
.toolbar {
  display: flex;
  gap: 0.25rem;
  max-width: 100%;
  padding: 0.4rem;
}

.tool {
  --picture: 3.25rem;
  display: grid;
  flex: 0 1 auto;
  justify-items: center;
  align-content: end;
  width: 4.9rem;
  padding: 0.25rem 0 0.3rem;
  border-radius: 10px;
  font-size: 0.8rem;
  font-weight: 600;
  white-space: nowrap;
}

.tool canvas { width: var(--picture); height: var(--picture) }
.tool svg { width: 1.9rem; height: var(--picture); color: var(--jade) }
.tool:hover:enabled { background: #f5ead0 }
.tool:disabled { opacity: 0.45 }
.tool[aria-pressed="true"]:enabled { background: #dcebd9; box-shadow: inset 0 0 0 2px var(--jade) }

.rack {
  display: grid;
  flex: none;
  justify-items: center;
  align-content: end;
  gap: 0.35rem;
  min-width: 9.5rem;
  margin-right: 0.25rem;
  padding: 0 0.9rem 0.3rem 0.6rem;
  border-right: 1px solid #e6dac0;
}

.rack p { margin: 0; font-size: 0.8rem; white-space: nowrap }
.poles { display: flex; gap: 3px }

.pole {
  width: 6px;
  height: 2.8rem;
  border-radius: 3px;
  background: repeating-linear-gradient(var(--cane) 0 13px, #667522 13px 15px);
  transition: opacity 0.3s, scale 0.3s;
}

/* The poles are grouped in fours, which is one standing bay. */
.pole:nth-child(4n + 5) { margin-left: 4px }
.pole.in-use { opacity: 0.16; scale: 1 0.85 }

.advice {
  max-width: 46rem;
  margin: 0;
  padding: 0.4rem 1rem;
  border-radius: 1.1rem;
  background: #1f3d3ae0;
  color: white;
  text-align: center;
  text-wrap: balance;
}

/* This floats above the advice, so that nothing moves when it comes or goes. */
.untie-all-refusal { position: absolute; bottom: 100%; z-index: 1 }

.untie-all-refusal p {
  margin: 0 0 0.5rem;
  padding: 0.3rem 0.6rem;
  border-radius: 8px;
  background: #9c2c18f0;
  color: white;
  font-size: var(--label-font-size);
  text-align: center;
}

/* The panels at the top */
.goals {
  position: absolute;
  inset: 0.75rem auto auto 0.75rem;
  width: 16.5rem;
  padding: 0.8rem 1rem;
}

.goals h1 { margin: 0 0 0.5rem; font-size: 1.3rem }
.goals ul { display: grid; gap: 0.35rem; margin: 0; padding: 0; list-style: none }
.goals li { display: flex; align-items: center; gap: 0.45rem; margin: 0; font-size: 0.9rem }
.goals li svg { color: #a2957c }
.goals li strong { margin-left: auto; font-variant-numeric: tabular-nums; white-space: nowrap }
.goals li.met, .goals li.met svg { color: var(--jade) }

.controls {
  position: absolute;
  inset: 0.75rem 0.75rem auto auto;
  display: flex;
  padding: 0.25rem;
}

/* The closing card, and the caption while the master builds */
.closing { padding: 0.9rem 1.5rem 1rem; text-align: center; animation: rise 0.6s ease-out }
.closing h2 { margin: 0; font: 700 1.6rem var(--font-heading) }
.closing p { margin: 0.2rem 0 0.7rem }
.closing .row { justify-content: center }

@keyframes rise { from { opacity: 0; translate: 0 2rem } }

.caption { display: flex; flex-wrap: wrap; align-items: center; justify-content: center; gap: 0.5rem 1rem; padding: 0.5rem 1rem 0.5rem 0.4rem }
.caption > p { margin: 0 }

/* The title */
.title {
  position: absolute;
  top: 50%;
  left: 2.5rem;
  translate: 0 -50%;
  display: grid;
  gap: 1rem;
  width: 25rem;
  max-height: calc(100% - 1.5rem);
  padding: 1.75rem 1.75rem 1.25rem;
  overflow: auto;
}

.title h1 { margin: 0; color: var(--jade); font-size: 4.2rem; line-height: 0.95 }
.title h1 small { letter-spacing: 0; display: block; color: var(--ink); font-size: 1.6rem; font-style: italic; font-weight: 400; line-height: 1.3 }
.title > p { margin: 0 }
.title > .primary { min-height: 2.9rem; font-size: 1.05rem }

.sites { margin: 0 -0.5rem; padding: 0; list-style: none }
.sites li { margin: 0 }

.sites button {
  display: grid;
  grid-template-columns: auto 1fr auto;
  align-items: center;
  gap: 0 0.7rem;
  width: 100%;
  padding: 0.45rem 0.5rem;
  border-radius: 10px;
  text-align: left;
}

.sites button:hover { background: #f5ead0 }
.sites small { grid-column: 2 / 4; color: #6b6255; font-size: 0.82rem }
.standing { color: var(--jade); font-size: 0.8rem; white-space: nowrap }

.seal {
  display: grid;
  place-items: center;
  grid-row: span 2;
  width: 2.1rem;
  height: 2.1rem;
  border: 2px solid #b93f28;
  border-radius: 7px;
  color: #b93f28;
  font: 700 1.15rem var(--font-heading);
}

.done .seal { background: #b93f28; color: white }

/* Help */
dialog.help { width: 40rem; background: var(--paper) }
dialog.help h2 { outline: none; font: 700 1.6rem var(--font-heading) }
.lessons { display: grid; grid-template-columns: repeat(auto-fit, minmax(15rem, 1fr)); gap: 1rem 1.5rem }
.lessons div { display: block }
.lessons dt { color: var(--jade); font: 700 1.15rem var(--font-heading) }
.lessons dd { margin: 0.2rem 0 0 }

/* Floating or low, with little width to spare. The tools' names shrink with their buttons. */
@media (720px < width <= 820px) {
  .tool { font-size: 0.72rem }
}

/* Low, or floating and up to 980 wide. The rack gives up the width that Untie all takes. */
@media (721px <= width <= 980px), (width >= 721px) and (height <= 520px) {
  .untie-all { flex: none; width: 3.6rem }
  .toolbar .rack { width: 5.6rem; min-width: 0; padding-inline: 0.2rem 0.5rem }
}

/* Low */
@media (width >= 721px) and (height <= 520px) {
  .goals { width: 13.5rem; padding: 0.5rem 0.7rem }
  .goals h1 { font-size: 1rem }
  .goals li, .advice { font-size: 0.78rem }
  .tool { --picture: 1.8rem }
  .toolbar .pole { height: 1.4rem }
  .caption .pole { height: 1.8rem }
}

/* What bars and column have in common. Neither changes any of it. */
@media (width <= 720px) {
  .title { translate: none; gap: 0.7rem; padding: 1rem 1.1rem }
  .title h1 { font-size: 2.5rem }
  .title h1 small { font-size: 1.1rem }
  .title > p { font-size: 0.9rem }

  .goals ul { grid-template-columns: 1fr 1fr; row-gap: 0 }
  .goals li { gap: 0.25rem; font-size: 0.75rem; white-space: nowrap }

  .toolbar { display: grid; gap: 0; width: 100% }
  .tool { width: auto; font-size: 0.62rem }
  .untie-all { align-items: center; justify-content: center }
  .rack { align-items: center; justify-content: center; margin: 0; border: 0 }
  .caption .rack { display: flex; gap: 0.7rem; padding: 0.15rem 0 0.35rem }
  .pole { height: 1.2rem }
}

/* Bars */
@media (width < 520px), (width <= 720px) and (height > 480px) {
  main { --label-middle: 55%; --label-width: 17.5rem }

  .title { inset: 50% 0.5rem 0.5rem; width: auto }

  .goals { inset: 0.5rem 0.5rem auto; width: auto; padding: 0.45rem 0.75rem }
  .goals h1 { margin-bottom: 0.15rem; font-size: 1rem }
  .goals ul { column-gap: 0.8rem }
  .controls { inset: 5.7rem auto auto 0.5rem; padding: 0.1rem }

  main > footer { inset: auto 0.5rem 0.5rem }
  .advice { font-size: 0.85rem }

  /* Untie all shares a row with the rack, above the eight other tools. */
  .toolbar { grid-template-columns: repeat(8, 1fr); padding: 0.3rem }
  .tool { --picture: 2.5rem }
  .toolbar .rack { display: flex; grid-column: 1 / -3; gap: 0.7rem; padding: 0.15rem 0 0.35rem }
  .untie-all { display: flex; grid-area: 1 / -3 / 2 / -1; gap: 0.2rem; min-height: 0; padding: 0; box-shadow: inset 0 0 0 1px #e6dac0 }
  .untie-all svg { width: 1.1rem; height: 1.1rem }

  /* The buttons go down the side, with the label beside them, unless they'd run into the tools.
     Then they stay in a row, with the label under it. */
  @media (height > 560px) {
    main { --label-top: 5.9rem }
    .controls { flex-direction: column }
  }

  @media (height <= 560px) {
    main { --label-top: 8.3rem }
  }

  @media (width <= 440px) {
    .toolbar .rack { gap: 0.5rem }
  }

  /* A tool's name takes two lines, and its picture gives up the height. */
  @media (width <= 380px) {
    .tool { --picture: 1.9rem; align-content: start; padding-inline: 1px; line-height: 1.15; text-align: center; white-space: normal }
  }
}

/* Column. Bars would leave no room between them here. The site and its labels are on the right. */
@media (520px <= width <= 720px) and (height <= 480px) {
  main {
    --column: 19.5rem;
    --column-edge: calc(var(--column) + 0.5rem);
    --label-top: 0.5rem;
    --label-middle: calc(50% + var(--column-edge) / 2);
    --label-width: calc(100% - var(--column-edge) - 1rem);
    --label-font-size: 0.78rem;
  }

  .title { inset: 0.25rem auto 0.25rem 0.5rem; width: var(--column); max-height: none }

  .goals { inset: 0.25rem auto auto 0.5rem; width: var(--column); height: 3.75rem; padding: 0.2rem 0.5rem }
  .goals h1 { margin: 0; font-size: 0.9rem }
  .goals ul { column-gap: 0.5rem }
  .goals li { line-height: 1.35 }
  .controls { inset: 4.25rem auto auto 0.5rem; justify-content: space-between; width: var(--column); padding: 0 0.1rem }

  main > footer { inset: auto auto 0.25rem 0.5rem; gap: 0.25rem; width: var(--column) }
  .advice { width: 100%; padding: 0.25rem 0.5rem; border-radius: 14px; font-size: 0.78rem; line-height: 1.25 }
  .untie-all-refusal { position: fixed; inset: auto 0.5rem 0 calc(var(--column-edge) + 0.5rem) }

  /* The rack and the nine tools make two rows of five. */
  .toolbar { grid-template-columns: 1.2fr repeat(4, 1fr); padding: 0.2rem }
  .tool { --picture: clamp(1.7rem, 25dvh - 3rem, 2.5rem); min-height: 2.75rem; padding: 0.15rem 0; line-height: 1.2 }
  .tool canvas { width: 2.5rem; object-fit: contain }
  .untie-all { gap: 0 }
  .toolbar .rack { --thin-pole: 2px; --thin-bundle-gap: 2px; align-content: center; gap: 0.2rem; min-width: 0; padding: 0 }

  .closing, .caption { gap: 0.25rem; width: 100%; padding: 0.5rem; font-size: 0.78rem }
  .closing h2 { font-size: 1.1rem }
  .closing .row { gap: 0.4rem }
  .closing button, .caption button { padding-inline: 0.5rem; font-size: inherit }
}

/* The thin rack, for wherever the toolbar is short of width: low, floating up to 980 wide, column,
   and bars up to 440 wide. */
@media (width >= 721px) and (height <= 520px), (721px <= width <= 980px),
  (520px <= width <= 720px) and (height <= 480px), (width <= 440px) {
  .toolbar .poles { gap: 1px }
  .toolbar .pole { width: var(--thin-pole, 3px) }
  .toolbar .pole:nth-child(4n + 5) { margin-left: var(--thin-bundle-gap, 4px) }

  /* In all but bars, the count is under the poles, and takes two lines. */
  @media (width > 440px) {
    .toolbar .rack p { max-width: 4.3rem; font-size: 0.72rem; line-height: 1; text-align: center; text-wrap: balance; white-space: normal }
  }
}

/* The cursor's label goes in one of the two ways below. Its view gives the middle of its cell as
   --x and --y, and as --reach the distance from there that clears the cell. */
.cursor-label {
  position: absolute;
  z-index: 1;
  width: max-content;
  margin: 0;
  padding: 0.3rem 0.6rem;
  border-radius: 8px;
  background: #1f3d3ae8;
  color: white;
  font-size: var(--label-font-size);
  line-height: 1.3;
  pointer-events: none;
}

.cursor-label.refused { background: #9c2c18f0 }

/* Floating or low: it's beside its cell, on the side away from the tower if that has room. It wraps
   to fit there, and stops at the window's edges. In translate, 100% is its own size. */
@media (width > 720px) {
  .cursor-label.on-left { --room: calc(var(--x) - var(--reach)); --left: calc(var(--room) - 100%) }
  .cursor-label.on-right { --left: calc(var(--x) + var(--reach)); --room: calc(100vw - var(--left)) }

  .cursor-label {
    top: 0;
    left: 0;
    max-width: min(17.5rem, var(--room) - 0.5rem);
    translate:
      clamp(0.5rem, var(--left), 100vw - 100% - 0.5rem)
      clamp(0.5rem, var(--y) - 50%, 100dvh - 100% - 0.5rem);
  }
}

/* Bars or column: it's in the place that the layout keeps for it, and is at most 5rem tall. If it
   would cover its cell there, it goes under the cell. Multiplying the overlap makes that a jump and
   not a slide. */
@media (width <= 720px) {
  .cursor-label {
    --overlap: calc(var(--label-top) + 5rem - (var(--y) - var(--reach)));
    top: max(var(--label-top), min(var(--y) + var(--reach), var(--overlap) * 10000));
    left: var(--label-middle);
    max-width: var(--label-width);
    translate: -50% 0;
  }
}
