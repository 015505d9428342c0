.stage { left: 26rem; }

.planner {
  position: absolute;
  inset: 0 auto 0 0;
  display: flex;
  flex-direction: column;
  justify-content: safe center;
  gap: 1.1rem;
  width: 26rem;
  padding: 1.4rem 1.6rem 0;
  overflow-y: auto;
  background: var(--panel);
  scroll-padding-bottom: 7.5rem;
}

.planner :global(h2) { margin: 0 0 0.5rem; color: var(--gold); font-size: 1.1rem; }
.planner :global(h2 small) { margin-left: 0.4rem; color: var(--dim); font: 0.85rem var(--font-sans); }
h1 { margin: 0 0 0.5rem; font-size: 2.15rem; line-height: 1.1; }
p { margin: 0; color: var(--dim); }
.planner :global(.problem) { color: #ffb4a3; }
.story { min-height: 3em; margin-top: 0.5rem; }

.planner :global(.heading) { display: flex; justify-content: space-between; align-items: baseline; gap: 0.5rem; }
.evenings { display: grid; grid-template-columns: 1fr 1fr; gap: 0.45rem; }

.evening {
  grid-template-columns: 1fr auto;
  display: grid;
  gap: 0.1rem;
  padding: 0.45rem 0.7rem;
  border-radius: var(--radius);
  background: linear-gradient(165deg, var(--zenith), var(--upper) 75%, var(--lower) 140%);
  color: var(--paper);
  text-align: start;
}

.evening:hover { filter: brightness(1.2); }
.evening[aria-pressed="true"] { box-shadow: inset 0 0 0 2px var(--gold); }
.evening small { display: flex; align-items: center; gap: 0.3rem; color: #e4e0f0; }
.title { grid-column: 1 / -1; }

footer {
  position: sticky;
  bottom: 0;
  display: grid;
  grid-template-columns: 1fr 1fr;
  gap: 0.45rem;
  margin-inline: -1.6rem;
  padding: 0.5rem 1.6rem 1.2rem;
  backdrop-filter: blur(12px);
}

/* The scroll padding keeps other things from behind these buttons, and isn't meant for them. */
footer button { scroll-margin-block: 7.5rem -7.5rem; }
footer .primary { grid-column: 1 / -1; min-height: 2.9rem; font-size: 1.1rem; }
.corner { position: absolute; top: 0.9rem; right: 1.2rem; }

.how { display: grid; gap: 0.6rem 1.8rem; margin: 0 0 1.2rem; font-size: 0.85rem; }
.how dt { color: var(--gold); font: 1.05rem var(--font-heading); }
.how dd { margin: 0; color: var(--dim); }

/* Where there's room, the instructions lie along the fields. */
@media (min-width: 1100px) and (min-height: 560px) {
  .how {
    position: fixed;
    inset: auto 0 0 26rem;
    grid-template-columns: repeat(3, minmax(0, 19rem));
    justify-content: center;
    margin: 0;
    padding: 1.2rem 1.8rem 1rem;
    background: linear-gradient(transparent, var(--land) 1.5rem);
  }
}

@media (max-width: 1099px), (max-height: 559px) { .stage { bottom: 1rem; } }

/* A short window still shows the whole planner, with its buttons in one row. */
@media (max-height: 760px), (max-width: 760px) {
  .planner { gap: 0.45rem; padding-top: 0.8rem; scroll-padding-bottom: 4.2rem; }
  .planner :global(h2) { margin-bottom: 0.25rem; }
  h1 { margin-bottom: 0.25rem; font-size: 1.8rem; }
  .evening { padding-block: 0.25rem; }
  footer { grid-template-columns: repeat(3, auto); padding-bottom: 0.7rem; }
  footer .primary { grid-column: auto; font-size: 1rem; }
  footer button { min-height: 2.9rem; }
}

@media (max-width: 760px) and (orientation: portrait) {
  .stage { inset: 0 0 77%; }
  .planner { inset: 23% 0 0; width: auto; padding: 0.8rem 1rem 0; background: var(--land); }
  footer { margin-inline: -1rem; padding: 0.5rem 1rem; background: var(--land); }
}
