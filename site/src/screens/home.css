.stage { left: 26rem; }

.planner {
  --footer-room: 7.5rem;
  --footer-bottom: 1.2rem;
  justify-content: safe center;
  gap: 1.1rem;
  padding-top: 1.4rem;
  scroll-padding-bottom: var(--footer-room);
}

.planner :global(h2) { margin: 0 0 0.5rem; color: var(--gold); font-size: 1.1rem; }
.planner :global(.heading) { gap: 0.5rem; }
h1 { margin: 0 0 0.5rem; font-size: 2.15rem; line-height: 1.1; }
p { margin: 0; color: var(--dim); }
.planner :global(.problem) { color: #ffb4a3; }
.story { min-height: 3em; margin-top: 0.5rem; }

.evenings { display: grid; grid-template-columns: 1fr 1fr; gap: 0.45rem; }
.evening { grid-template-columns: 1fr auto; gap: 0.1rem; padding: 0.45rem 0.7rem; }

footer { grid-template-columns: 1fr 1fr; gap: 0.45rem; }
footer .primary { grid-column: 1 / -1; min-height: 2.9rem; font-size: 1.1rem; }

.how { display: grid; gap: 0.6rem 1.8rem; margin: 0 0 1.2rem; font-size: 0.85rem; }
.how dt { color: var(--gold); font: 1.05rem var(--font-heading); }
.how dd { margin: 0; color: var(--dim); }

/* Where there's room, the instructions lie along the fields. */
@media (min-width: 1100px) and (min-height: 560px) {
  .how {
    position: fixed;
    inset: auto 0 0 26rem;
    grid-template-columns: repeat(3, minmax(0, 19rem));
    justify-content: center;
    margin: 0;
    padding: 1.2rem 1.8rem 1rem;
    background: linear-gradient(transparent, var(--land) 1.5rem);
  }
}

@media (max-width: 1099px), (max-height: 559px) { .stage { bottom: 1rem; } }

/* A short window still shows the whole planner, with its buttons in one row. */
@media (max-height: 760px), (max-width: 760px) {
  .planner { --footer-bottom: 0.7rem; gap: 0.45rem; padding-top: 0.8rem; scroll-padding-bottom: 4.2rem; }
  .planner :global(h2) { margin-bottom: 0.25rem; }
  h1 { margin-bottom: 0.25rem; font-size: 1.8rem; }
  .evening { padding-block: 0.25rem; }
  footer { grid-template-columns: repeat(3, auto); }
  footer .primary { grid-column: auto; font-size: 1rem; }
  footer button { min-height: 2.9rem; }
}

@media (max-width: 760px) and (orientation: portrait) {
  .stage { inset: 0 0 77%; }
  .planner { top: 23%; }
}
