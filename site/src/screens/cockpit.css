.stage { touch-action: none; cursor: crosshair; }

.top-bar {
  position: absolute;
  inset: 0 0 auto;
  display: flex;
  justify-content: space-between;
  align-items: start;
  gap: 0.75rem;
  padding: 0.9rem 1.2rem;
  font-variant-numeric: tabular-nums;
  pointer-events: none;
}

.top-bar .row { flex-shrink: 0; max-width: 60%; flex-wrap: nowrap; }
.top-bar :global(button) { pointer-events: auto; }
.clock { display: flex; align-items: baseline; gap: 0.8rem; }

.melody { display: flex; flex-wrap: wrap; align-items: center; gap: 0 1rem; min-width: 0; min-height: 2.25rem; }
.beads { display: flex; align-items: end; gap: 0.25rem; min-width: 0; height: 2.25rem; }
.beads.many { flex-wrap: wrap; row-gap: 0.5rem; height: auto; }

.bead {
  width: 0.75rem;
  height: 0.75rem;
  margin-bottom: calc(var(--pitch) * 0.25rem);
  border: 1.5px solid var(--tone);
  border-radius: 1rem;
  opacity: 0.55;
}

.bead.long { width: 1.4rem; margin-right: 0.4rem; }
.bead.won { background: var(--tone); opacity: 1; }
.bead.due { opacity: 1; box-shadow: 0 0 0 3px #fff5; }

.instruments {
  position: absolute;
  inset: auto 0 0;
  display: grid;
  grid-template-columns: minmax(0, 44rem) minmax(11rem, 16rem);
  justify-content: center;
  gap: 0 2.5rem;
  padding: 0 1.2rem 0.4rem;
  background: linear-gradient(transparent, var(--land) 2.5rem);
  user-select: none;
}

.advice { grid-column: 1 / -1; margin: 0; font: italic 1.2rem/1.9rem var(--font-heading); text-align: center; }

.reading { display: flex; gap: 0.3rem; color: var(--dim); font-size: 0.85rem; }
.length { color: var(--paper); font-variant-numeric: tabular-nums; }
.how { margin-left: auto; }
.track { position: relative; padding-bottom: 1.6rem; }
.track input { display: block; width: 100%; height: 2.2rem; margin: 0; touch-action: none; }

/* The mark lines up with the middle of the slider's thumb, which is about 16 pixels wide. */
.mark {
  position: absolute;
  bottom: 0;
  left: calc(8px + var(--share) * (100% - 16px));
  translate: -50%;
  color: var(--gold);
  font-size: 0.8rem;
  line-height: 1;
  text-align: center;
  white-space: nowrap;
  transition: left 0.4s;
}

.mark::before { content: "▲"; display: block; }

.menu { display: grid; gap: 0.6rem; }
.menu h2 { margin: 0 0 0.3rem; font-size: 1.6rem; text-align: center; }
.menu button { width: 100%; min-height: 2.6rem; }

@media (pointer: coarse) { .how { display: none; } }

@media (max-width: 560px) {
  .stage { bottom: 13.2rem; }
  .instruments { grid-template-columns: 1fr; gap: 0.3rem; }
  .advice { font-size: 1rem; }
  .bead { width: 0.55rem; height: 0.55rem; }
  .bead.long { width: 0.9rem; margin-right: 0.1rem; }
  .beads { gap: 0.15rem; }

  /* The beads need the width, so the time to beat hangs just under the clock and the buttons. */
  .top-bar .row { position: relative; }
  .clock :global(.to-beat) { position: absolute; top: calc(100% + 0.3rem); right: 0; }
}

/* A phone on its side has no height to spare. */
@media (max-height: 480px) {
  .stage { bottom: 5rem; }
  .top-bar { padding-block: 0.3rem; }
  .advice { display: none; }
  .many .bead { width: 0.55rem; height: 0.55rem; }
  .many .bead.long { width: 0.9rem; margin-right: 0.1rem; }
}
