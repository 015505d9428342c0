.stage { inset: 0 0 1rem 26rem; }

.editor {
  --footer-room: 6rem;
  --footer-bottom: 0.7rem;
  gap: 0.7rem;
  padding-top: 1.2rem;
  outline: none;
  scroll-padding-bottom: var(--footer-room);
}

h1 { margin: 0; outline: none; font-size: 1.8rem; line-height: 1.1; }
p { margin: 0; color: var(--dim); font-size: 0.85rem; }
.part { margin: 0; color: var(--gold); font: 1.1rem var(--font-heading); }
section { display: grid; gap: 0.35rem; }

.skies { display: grid; grid-template-columns: repeat(3, minmax(0, 1fr)); gap: 0.3rem; }
.skies .tile { place-content: space-between start; padding: 0.3rem 0.45rem; font-size: 0.85rem; }

/* There's always room for all 32, so that the keys below don't move from under a finger. */
.notes { display: grid; grid-template: repeat(4, 2.6rem) / repeat(8, minmax(0, 1fr)); gap: 0.25rem; }
.own-flutes { min-height: 3em; }

.cell, .pick { display: grid; place-content: center; border-radius: 0.45rem; line-height: 1.15; text-align: center; touch-action: manipulation; }
.cell:hover, .pick:hover { filter: brightness(1.2); }
.cell[aria-pressed="true"], .tools [aria-pressed="true"] { box-shadow: inset 0 0 0 2px var(--gold); }
.cell { position: relative; background: #ffffff14; color: var(--dim); font-size: 0.85rem; }
.cell b { color: var(--tone); font-weight: 600; }
.moved { color: var(--paper); font-size: 0.65rem; white-space: nowrap; }
.cell.sounding { background: var(--paper); }
.cell.sounding * { color: var(--ink); }

/* A bar follows the end of a phrase, and a caret stands where a note would be inserted. */
.ends { border-radius: 0.45rem 0 0 0.45rem; }
.ends::after { content: ""; position: absolute; inset: 0 0 0 auto; width: 2px; background: var(--paper); }
.after-gap::before { content: ""; position: absolute; inset: -2px auto -2px -4px; width: 4px; border-radius: 2px; background: var(--gold); }

.flutes { display: grid; grid-template-columns: repeat(7, minmax(0, 1fr)); gap: 0.25rem; }
.pick { height: 2.9rem; background: var(--tone); color: var(--ink); font-size: 0.875rem; }
.pick small { color: inherit; font-size: 0.66rem; }

.tools { display: grid; grid-template-columns: repeat(3, auto); gap: 0.25rem; }
.tools button { min-height: 2.5rem; padding-inline: 0.4rem; touch-action: manipulation; }

footer { grid-template-columns: 2fr 1fr; gap: 0 0.45rem; margin-block: auto 0; }
footer button { min-height: 2.9rem; }
[role="alert"] { grid-column: 1 / -1; }
[role="alert"] p { margin-bottom: 0.4rem; color: #ffb4a3; font-size: 1rem; }

@media (pointer: coarse) { .how { display: none; } }

@media (max-width: 760px) and (orientation: portrait) {
  .stage { inset: 0 0 88%; }
  .editor { top: 12%; gap: 0.45rem; padding-top: 0.8rem; }
}
