@import "stet/look";
@palette { color: #c8452f; gray: warm }

:root {
  --radius: 12px;
  --font-sans: ui-rounded, "Hiragino Maru Gothic ProN", Quicksand, Nunito, system-ui, sans-serif;
  --paper: #fff7e8;
  --ink: #33243a;
}

main {
  display: flex;
  flex-direction: column;
  height: 100dvh;
  color: var(--ink);
  background: var(--paper);
}

/* ## The stage, which holds the picture and what hangs in its sky */

/* It takes what the tray leaves. If that's less than its least height, the page scrolls. */
.stage {
  position: relative;
  flex: 1;
  min-height: 16rem;
  overflow: hidden;
  container-type: size;

  /* Her words stay below this line. It starts a whole picture above the top, which is no limit. */
  --words-limit: -100cqh;

  /* On a phone that's held sideways, it takes the screen, and only the top of the tray shows. */
  @media (height < 32rem) {
    min-height: calc(100dvh - 3.4rem);
  }

  /* In an upright window, the figures stay above the riders and her words. At her very highest, the
     camera puts her 42.6vw above a line that's three quarters of the way down the picture. */
  @media (orientation: portrait) and (height >= 32rem) {
    --figures-height: 2rem;
    --warning-height: 0rem;
    --words-limit: calc(var(--figures-height) + var(--warning-height));
    min-height: max(16rem, (var(--words-limit) + 42.6vw) / 0.75);

    /* The warning that the bests can't be saved adds a line. */
    &:has(.scores p) { --warning-height: 1rem; }

    /* From this width they may be in a corner, where they reach lower than the bar does. */
    @media (width >= 32rem) { --figures-height: 3.5rem; }
  }
}

canvas { position: absolute; width: 100%; height: 100%; touch-action: none; }
.can-drag { cursor: ew-resize; }
.can-press { cursor: pointer; }

/* ## The sky

   The title, the figures and the report card have three layouts. A picture is wide if it's at least
   32rem across, and more than 1.2 times as wide as it's tall. Any other is narrow.

   Corners  A wide picture, as on a laptop. The title is in the middle, the figures are at the top
            right, and the card is at the top left.
   Bar      A narrow picture with little sky, in an upright window, as on a small phone. The figures
            are a bar above the title, and the hint lies on the grass.
   Column   Any other narrow picture, as on a tall phone or a tablet. The title, the figures and the
            card hang one under another.

   The plain rules give the column. The other two have a block each, and no window gets both. In a
   narrow picture that has no room for the card under the rest, a last block puts it in their place.
*/

/* What hangs in the sky lets presses through to the picture. */
.sky {
  position: relative;
  display: grid;
  justify-items: center;
  align-items: start;
  gap: 0.3rem;
  padding: 0.7rem 0.6rem;
  font-size: min(0.9rem, 3.6cqw);
  pointer-events: none;
}
.sky hgroup { text-align: center; }
.sky h1 { font-size: clamp(1.1rem, 3.6vmin, 2rem); font-weight: 800; }
.sky hgroup p { margin: 0; color: inherit; font-size: 0.9rem; }
.sky dl, .sky dt, .sky dd {
  margin: 0;
  color: inherit;
  white-space: nowrap;
  font-variant-numeric: tabular-nums;
}
.sky dl { display: flex; gap: 0; text-align: center; line-height: 1.2; }
.sky dt { font-size: 0.74em; font-weight: 400; }
.sky dd { font-weight: 800; }

.scores { padding: 0.25em 0.3em; border-radius: var(--radius); background: #fff7e8e6; }
.figures div { width: 5em; }
.sky .bests {
  justify-content: space-evenly;
  margin-top: 0.2em;
  padding-top: 0.15em;
  border-top: 1px solid #33243a30;
}
.bests div { display: flex; align-items: baseline; gap: 0.4em; }
.bests dd { font-size: 0.85em; }
.scores p { margin: 0; color: #b53a26; font-size: 0.74em; text-align: center; }

.card-place { outline: none; }

/* Corners. The card goes above the toddlers, who are never lifted as high as she is. */
@container (aspect-ratio > 1.2) and (width >= 32rem) {
  .sky {
    grid-template-columns: 1fr auto 1fr;
    font-size: clamp(0.65rem, min(1.2cqw, 2.2cqh), 1.3rem);
  }
  .sky hgroup { grid-area: 1 / 2; }
  .scores { grid-area: 1 / 3; justify-self: end; }
  .card-place { position: absolute; top: 0.7em; left: 0.7em; }

  /* Below this width, the card may reach the title, so it stands in for it. */
  @container (width < 70rem) {
    .sky:has(.report-card) hgroup { opacity: 0; }
  }
}

/* Bar. A column needs about 11rem above her highest reach: 8rem for the title and the figures, and
   the rest for the warning and her words. By the sum in .stage, that takes a picture that's
   (11rem + 42.6vw) / 0.75 tall, or about 14.5rem + 57vw. */
@media (orientation: portrait) and (height >= 32rem) {
  @container ((aspect-ratio <= 1.2) or (width < 32rem)) and (height < calc(14.5rem + 57vw)) {
    .sky { gap: 0.15rem; padding: 0; }
    .scores {
      order: -1;
      justify-self: stretch;
      display: grid;
      grid-template: 2rem / auto auto;
      justify-content: center;
      align-items: center;
      padding: 0;
      border-radius: 0;
    }
    .figures div { width: 4.3em; }
    .sky .bests {
      gap: 0.6em;
      margin: 0 0 0 0.2em;
      padding: 0 0 0 0.5em;
      border-top: 0;
      border-left: 1px solid #33243a30;
    }
    .bests div { display: block; }
    .bests dd { font-size: 1em; }
    .scores p { grid-column: span 2; line-height: 1rem; }
    .sky:has(.scores) hgroup p {
      position: absolute;
      inset: calc(100cqh - 1.4em) 0 auto;
      font-size: 0.9em;
      line-height: 1.2;
    }
  }
}

/* No room for the card. Under the figures, it ends 14rem or 15rem down, and has to clear a teacher
   who's stranded aloft. Up to an aspect of 0.85, she leaves almost half of the picture clear, which
   is enough if it's 29rem tall. In a squarer one she leaves about a third, which takes 42rem. */
@container ((aspect-ratio <= 1.2) or (width < 32rem))
  and ((height < 29rem) or ((aspect-ratio > 0.85) and (height < 42rem))) {
  .sky:has(.report-card) > :not(.card-place) { opacity: 0; }
  .card-place { position: absolute; top: 0.3em; }
}

/* ## Her words */

/* The bubble's bottom right corner is put beside her head, at --across and --down. If that would
   take its top past --words-limit, it hangs just below that instead. */
.remark {
  position: absolute;
  top: var(--down);
  right: calc(100cqw - var(--across));
  translate: 0 max(-100%, var(--words-limit) + 2px - var(--down));
  margin: 0;
  padding: 0.3em 0.8em;
  border: 2px solid;
  border-radius: 1em 1em 0.1em 1em;
  background: var(--paper);
  font-size: clamp(0.7rem, 1.15vw, 1.3rem);
  font-weight: 600;
  pointer-events: none;
}
/* On a phone it covers most of the way that tossed sand flies. */
.remark.see-through { background: none; }

/* ## The report card */

.report-card {
  position: relative;
  display: grid;
  grid-template: "title stars" "sum sum" "verdict verdict" / 1fr auto;
  align-items: center;
  gap: 0.35em 0.6em;
  width: 24em;
  padding: 0.55em 0.75em;
  border: 2px solid;
  border-radius: 0.9em;
  background: #fffdf6;
  line-height: 1.2;
  pointer-events: auto;
  box-shadow: inset 0 0 0 2px #fffdf6, inset 0 0 0 4px #eeb23c, 0 0.2em 0 #33243a40;
}
.report-card h2 {
  grid-area: title;
  margin: 0 0 0 0.2em;
  color: #b53a26;
  font: italic 700 1.3em/1.2 Georgia, serif;
  white-space: nowrap;
}
.report-card p { margin: 0; color: inherit; }
.report-card dl { grid-area: sum; align-items: center; }
.report-card dl div { position: relative; flex: 1; padding: 0.15em 0.6em; }
.report-card dd { font-size: 1.25em; }
.report-card dl div + div::before {
  content: "+" / "";
  position: absolute;
  left: -0.5em;
  bottom: 0.3em;
  width: 1em;
  font-weight: 700;
}
.report-card dl div:last-child {
  margin-left: 1em;
  border-radius: 0.6em;
  background: #2c6e7f;
  color: #fffdf6;
}
.report-card dl div:last-child::before { content: "=" / ""; left: -1.45em; color: var(--ink); }
.report-card .verdict { grid-area: verdict; font-size: 0.8em; text-align: center; }
.verdict strong {
  margin-right: 0.3em;
  padding: 0.1em 0.7em;
  border-radius: 1em;
  background: #b53a26;
  color: #fffdf6;
}
.report-card button {
  position: absolute;
  top: 0.3em;
  right: 0.3em;
  display: grid;
  place-items: center;
  width: 2.3em;
  height: 2.3em;
  min-height: 0;
  padding: 0;
  border-radius: 50%;
}
.report-card button:hover { background: #f1e6d2; }

.report-card .stars { grid-area: stars; display: flex; margin-right: 2.2em; }
.stars svg {
  display: block;
  width: 1.75em;
  height: 1.75em;
  fill: #f1e6d2;
  stroke: #b9a98d;
  stroke-width: 1.4;
}
.stars .earned svg { fill: #ffc400; stroke: #9a5b00; }

@media (prefers-reduced-motion: no-preference) {
  .stars .earned { animation: stick-on 0.4s 0.1s backwards cubic-bezier(0.3, 1.8, 0.6, 1); }
  .stars :nth-child(2) { animation-delay: 0.35s; }
  .stars :nth-child(3) { animation-delay: 0.6s; }
}
@keyframes stick-on { from { scale: 0; rotate: -70deg; } }

/* ## The tray */

.tray {
  display: grid;
  gap: 0.45rem;
  padding: 0.6rem max(0.7rem, 50% - 40rem) 0.45rem;
  background: inherit;
}

.toddlers { display: grid; grid-template-columns: repeat(9, 1fr); gap: 0.35rem; }
.toddler {
  position: relative;
  isolation: isolate;
  overflow: hidden;
  display: flex;
  align-items: center;
  justify-content: space-between;
  padding: 0.3rem 0.6rem;
  border-radius: 1rem;
  background: #f1e6d2;
  font-size: 0.85rem;
  white-space: nowrap;
  transition: rotate 0.1s;
}
.toddler:hover { rotate: -2deg; }
.toddler:active { rotate: 3deg; }
.fill { position: absolute; inset: 0 auto 0 0; z-index: -1; min-width: 0.4rem; opacity: 0.62; }
.weight, .tally { font-variant-numeric: tabular-nums; }

.controls {
  display: flex;
  flex-wrap: wrap;
  align-items: center;
  justify-content: center;
  gap: 0.3rem 1rem;
}
.controls label { margin: 0; font-size: 0.85rem; white-space: nowrap; }
.slider { flex: 1 1 14rem; display: flex; align-items: center; gap: 0.5rem; }
.slider input { flex: 1; width: 0; min-width: 0; }
/* They sit close together, so that they add as few lines to the tray as they can. */
.buttons { display: flex; flex-wrap: wrap; justify-content: center; gap: 0.3rem; }
.buttons button { padding-inline: 0.55rem; }

.tally {
  display: flex;
  flex-wrap: wrap;
  justify-content: center;
  gap: 0 0.5em;
  margin: 0;
  font-size: 0.78rem;
}
/* Each term that changes has a fixed width, so that the line doesn't jiggle. */
.tally span { width: 20ch; text-align: center; white-space: nowrap; }
.tally span:last-child { width: auto; }

/* The buttons share the tally's line, which leaves more of the window for the picture. */
@media (width >= 70rem) {
  .tray { padding-block: 0.5rem 0.3125rem; }
  .slider { flex-basis: 21%; }
}

@media (width < 70rem) {
  .toddler {
    flex-direction: column;
    gap: 0;
    padding: 0.2rem 0;
    font-size: 0.75rem;
    line-height: 1.25;
  }
}

@media (width < 36rem) {
  .toddlers { grid-template-columns: repeat(3, 1fr); }
  .toddler { flex-direction: row; padding: 0.55rem 0.6rem; }
  .slider { flex-basis: 100%; justify-content: space-between; }
  .slider input { flex: 0 0 60%; }
}
