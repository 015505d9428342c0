.encore { position: absolute; inset: 0; display: grid; grid-template: auto minmax(0, 1fr) auto / minmax(0, 1fr); }
.stage { bottom: 11rem; }

/* The whole path gets just the room between the heading and the deck, however tall they are. */
.stage.between { grid-row: 2 / 3; bottom: 0; }

.corner { position: absolute; top: 0.9rem; right: 1.2rem; }

.verdict { position: relative; margin: 0.9rem 0.8rem 0; text-align: center; text-shadow: 0 0 6px var(--land), 0 0 3px var(--land); }
.verdict p { margin: 0 2.8rem; color: var(--gold); overflow-wrap: anywhere; white-space: pre-wrap; }
h1 { margin: 0 2.8rem; font-size: clamp(1.4rem, 4vw, 2.1rem); }

.lanterns {
  --lantern-height: 1.9rem;
  display: flex;
  flex-wrap: wrap;
  justify-content: center;
  gap: 0.3rem 1.5rem;
  width: fit-content;
  margin: 0.4rem auto 0;
  padding: 0.3rem 1.1rem;
  border-radius: 1.3rem;
  background: var(--panel);
}

.lanterns li { display: flex; align-items: center; gap: 0.45rem; color: var(--dim); }
.lanterns .earned { color: var(--paper); }

.deck {
  position: relative;
  grid-row: 3;
  display: grid;
  grid-template-columns: minmax(0, 1fr) auto;
  gap: 0.7rem 0;
  padding: 0.8rem max(1rem, 50% - 32rem) 0.9rem;
  background: linear-gradient(transparent, var(--land) 1.2rem);
}

.buttons { grid-area: 2 / 1 / 3 / 3; display: flex; flex-wrap: wrap; align-items: center; gap: 0.5rem; }
.buttons [role="timer"] { margin: 0 auto 0 0.4rem; color: var(--dim); font-variant-numeric: tabular-nums; }
.play { min-width: 8.5rem; }

/* The switch is beside the roll, or on a phone beside the clock, so it takes no height from the picture. */
.just-the-tune { display: flex; align-items: center; align-self: center; min-height: 44px; margin-left: 1rem; cursor: pointer; }

.playhead { position: absolute; inset-block: -3px; width: 2px; margin-left: -1px; background: #fff; }
.playhead:has(+ :focus-visible) { outline: 2px solid var(--gold); }
.seek { position: absolute; left: -8px; width: calc(100% + 16px); max-width: none; height: 100%; margin: 0; opacity: 0; cursor: pointer; }

@media (max-width: 760px) and (orientation: portrait) {
  .stage { bottom: 16.5rem; }
  .buttons { display: grid; grid-template-columns: 1fr 1fr; }
  .just-the-tune { position: relative; grid-area: 2 / 1; place-self: start end; flex-direction: column; justify-content: center; gap: 0.2rem; margin: -0.2rem 0 0; font-size: 0.75rem; line-height: 1; }
}

@media (max-width: 359px) { .buttons [role="timer"] { margin-left: 0; font-size: 0.75rem; } }

@media (max-height: 480px) {
  .stage { bottom: 7rem; }
  .verdict { margin-top: 0.3rem; }
  .verdict p:not(.written) { display: none; }
  .lanterns { --lantern-height: 1.2rem; margin-top: 0; }
  .deck { row-gap: 0.4rem; padding-bottom: 0.4rem; }
}
