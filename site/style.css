@import "stet/look";
@palette { color: #c8452f; gray: warm }

:root {
  --radius: 12px;
  --font-sans: ui-rounded, "Hiragino Maru Gothic ProN", Quicksand, Nunito, system-ui, sans-serif;
  --paper: #fff7e8;
  --ink: #33243a;
}

main { display: flex; flex-direction: column; height: 100dvh; color: var(--ink); background: var(--paper); }

.stage { position: relative; flex: 1; min-height: 16rem; overflow: hidden; }
.stage canvas { position: absolute; width: 100%; height: 100%; touch-action: none; }
.stage hgroup { text-align: center; }
.stage h1 { font-size: clamp(1.1rem, 3.6vmin, 2rem); font-weight: 800; }
.stage hgroup p { margin: 0; color: inherit; font-size: 0.9rem; }
.can-drag { cursor: ew-resize; }
.can-press { cursor: pointer; }

/* What hangs in the sky lets presses through to the picture. */
.sky { position: relative; display: grid; justify-items: center; align-items: start; gap: 0.4rem; padding: 0.7rem 0.6rem; pointer-events: none; }
.sky dl, .sky dt, .sky dd { margin: 0; color: inherit; white-space: nowrap; font-variant-numeric: tabular-nums; }

.figures { display: flex; padding: 0.25rem 0.3rem; border-radius: var(--radius); background: #fff7e8d9; text-align: center; line-height: 1.2; }
.figures div { width: 5.2em; }
.figures dt { font-size: 0.72em; font-weight: 400; }
.figures dd { font-weight: 800; }

@media (orientation: landscape) and (width >= 36rem) {
  .sky { grid-template-columns: 1fr auto 1fr; }
  .sky hgroup { grid-area: 1 / 2; }
  .figures { grid-area: 1 / 3; justify-self: end; }
}

.tray { display: grid; gap: 0.45rem; padding: 0.6rem max(0.7rem, 50% - 40rem) 0.45rem; background: inherit; }

.toddlers { display: grid; grid-template-columns: repeat(9, 1fr); gap: 0.35rem; }
.toddler {
  position: relative; isolation: isolate; overflow: hidden;
  display: flex; align-items: center; justify-content: space-between;
  padding: 0.3rem 0.6rem; border-radius: 1rem; background: #f1e6d2;
  font-size: 0.85rem; white-space: nowrap; transition: rotate 0.1s;
}
.toddler:hover { rotate: -2deg; }
.toddler:active { rotate: 3deg; }
.fill { position: absolute; inset: 0 auto 0 0; z-index: -1; min-width: 0.4rem; opacity: 0.62; }
.weight, .tally { font-variant-numeric: tabular-nums; }

.controls { display: flex; flex-wrap: wrap; align-items: center; justify-content: center; gap: 0.3rem 1rem; }
.controls label { margin: 0; font-size: 0.85rem; white-space: nowrap; }
.slider { flex: 1 1 14rem; display: flex; align-items: center; gap: 0.5rem; }
.slider input { flex: 1; width: 0; min-width: 0; }

.tally { display: flex; flex-wrap: wrap; justify-content: center; gap: 0 0.5em; margin: 0; font-size: 0.78rem; }
/* Each term has a fixed width, so that the line doesn't jiggle as the figures change. */
.tally span { width: 22ch; text-align: center; white-space: nowrap; }

@media (width < 70rem) {
  .toddler { flex-direction: column; gap: 0; padding: 0.2rem 0; font-size: 0.75rem; line-height: 1.25; }
}

@media (width < 36rem) {
  .toddlers { grid-template-columns: repeat(3, 1fr); }
  .toddler { flex-direction: row; padding: 0.55rem 0.6rem; }
  .slider { flex-basis: 100%; justify-content: space-between; }
  .slider input { flex: 0 0 60%; }
}

/* On a phone that's held sideways, the picture takes the screen, and the tray is scrolled to. */
@media (height < 32rem) {
  .stage { min-height: calc(100dvh - 3.4rem); }
}

/* Its bottom right corner is put beside the teacher's head. */
.remark {
  position: absolute; translate: -100% -100%; margin: 0; padding: 0.3em 0.8em;
  border: 2px solid; border-radius: 1em 1em 0.1em 1em; background: var(--paper);
  font-size: clamp(0.7rem, 1.15vw, 1.3rem); font-weight: 600; white-space: nowrap; pointer-events: none;
}
