.stage { inset: 0 0 1rem 26rem; }
.corner { position: absolute; top: 0.9rem; right: 1.2rem; }

.editor {
  position: absolute;
  inset: 0 auto 0 0;
  display: flex;
  flex-direction: column;
  gap: 0.7rem;
  width: 26rem;
  padding: 1.2rem 1.6rem 0;
  overflow-y: auto;
  outline: none;
  background: var(--panel);
  scroll-padding-bottom: 6rem;
}

h1 { margin: 0; outline: none; font-size: 1.8rem; line-height: 1.1; }
p { margin: 0; color: var(--dim); font-size: 0.85rem; }
.part { margin: 0; color: var(--gold); font: 1.1rem var(--font-heading); }
.part small { margin-left: 0.4rem; color: var(--dim); font: 0.85rem var(--font-sans); }
.heading { display: flex; justify-content: space-between; align-items: baseline; }
section { display: grid; gap: 0.35rem; }

.skies { display: grid; grid-template-columns: repeat(3, minmax(0, 1fr)); gap: 0.3rem; }

.tile {
  display: grid;
  place-content: space-between start;
  padding: 0.3rem 0.45rem;
  border-radius: var(--radius);
  background: linear-gradient(165deg, var(--zenith), var(--upper) 75%, var(--lower) 140%);
  color: var(--paper);
  font-size: 0.85rem;
  text-align: start;
}

.tile small { display: flex; align-items: center; gap: 0.3rem; color: #e4e0f0; }
.tile:hover, .pick:hover, .cell:hover { filter: brightness(1.2); }
.tile[aria-pressed="true"], .cell[aria-pressed="true"] { box-shadow: inset 0 0 0 2px var(--gold); }

/* There's always room for all 32, so that the keys below don't move from under a finger. */
.notes { display: grid; grid-template: repeat(4, 2.6rem) / repeat(8, minmax(0, 1fr)); gap: 0.25rem; }
.own-flutes { min-height: 3em; }

.cell, .pick { display: grid; place-content: center; border-radius: 0.45rem; line-height: 1.15; text-align: center; touch-action: manipulation; }
.cell { position: relative; background: #ffffff14; color: var(--dim); font-size: 0.85rem; }
.cell b { color: var(--tone); font-weight: 600; }
.moved { color: var(--paper); font-size: 0.65rem; white-space: nowrap; }
.cell.sounding { background: var(--paper); }
.cell.sounding * { color: var(--ink); }

/* A bar follows the end of a phrase, and a caret stands where a note would be inserted. */
.ends { border-radius: 0.45rem 0 0 0.45rem; }
.ends::after { content: ""; position: absolute; inset: 0 0 0 auto; width: 2px; background: var(--paper); }
.after-gap::before { content: ""; position: absolute; inset: -2px auto -2px -4px; width: 4px; border-radius: 2px; background: var(--gold); }

.flutes { display: grid; grid-template-columns: repeat(7, minmax(0, 1fr)); gap: 0.25rem; }
.pick { height: 2.9rem; background: var(--tone); color: var(--ink); font-size: 0.875rem; }
.pick small { color: inherit; font-size: 0.66rem; }

.tools { display: grid; grid-template-columns: repeat(3, auto); gap: 0.25rem; }
.tools button { min-height: 2.5rem; padding-inline: 0.4rem; touch-action: manipulation; }
.tools [aria-pressed="true"] { box-shadow: inset 0 0 0 2px var(--gold); }

footer {
  position: sticky;
  bottom: 0;
  display: grid;
  grid-template-columns: 2fr 1fr;
  gap: 0 0.45rem;
  margin: auto -1.6rem 0;
  padding: 0.5rem 1.6rem 0.7rem;
  backdrop-filter: blur(12px);
}

/* The scroll padding keeps other things from behind these buttons, and isn't meant for them. */
footer button { min-height: 2.9rem; scroll-margin-block: 6rem -6rem; }
[role="alert"] { grid-column: 1 / -1; }
[role="alert"] p { margin-bottom: 0.4rem; color: #ffb4a3; font-size: 1rem; }

@media (pointer: coarse) { .how { display: none; } }

@media (max-width: 760px) and (orientation: portrait) {
  .stage { inset: 0 0 88%; }
  .editor { inset: 12% 0 0; gap: 0.45rem; width: auto; padding: 0.8rem 1rem 0; background: var(--land); }
  footer { margin-inline: -1rem; padding: 0.5rem 1rem; background: var(--land); }
}
