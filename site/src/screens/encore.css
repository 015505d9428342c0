/* The playback has two layouts: the deck is below the sky, or else beside it. A window gets just
   one of them, and neither changes any of these first rules. */
.encore { position: absolute; inset: 0; display: grid; overflow: auto; }

/* The picture spills out of the stage, which is no reason to scroll. */
.stage { contain: layout; }

.verdict { position: relative; text-align: center; text-shadow: 0 0 6px var(--land), 0 0 3px var(--land); }
.verdict p { color: var(--gold); }

.lanterns { display: flex; flex-wrap: wrap; justify-content: center; width: fit-content; background: var(--panel); }
.lanterns li { display: flex; align-items: center; color: var(--dim); }
.lanterns .earned { color: var(--paper); }

.deck { position: relative; display: grid; }
.buttons { align-items: center; }
.buttons [role="timer"] { margin: 0 auto 0 0.4rem; color: var(--dim); font-variant-numeric: tabular-nums; }
.just-the-tune { display: flex; align-items: center; min-height: 44px; cursor: pointer; }

.playhead { position: absolute; inset-block: -3px; width: 2px; margin-left: -1px; background: #fff; }
.playhead:has(+ :focus-visible) { outline: 2px solid var(--gold); }
.seek { position: absolute; left: -8px; width: calc(100% + 16px); max-width: none; height: 100%; margin: 0; opacity: 0; cursor: pointer; }

/* In either layout, a short window leaves out an evening's title, and a narrow one has a small clock. */
@media (max-height: 480px) { .evening-title { display: none; } }
@media (max-width: 359px) { .buttons [role="timer"] { margin-left: 0; font-size: 0.75rem; } }

/* The deck is beside the sky on a phone that's on its side or in any window that's as short. The
   mute button is in the deck's top corner. */
@media (orientation: landscape) and ((max-height: 480px) or ((pointer: coarse) and (max-height: 640px))) {
  .encore { grid-template: auto minmax(5rem, 1fr) / minmax(8rem, 1fr) 18rem; }
  .stage { grid-area: 2 / 1 / 3 / 2; inset: 0 0.3rem; }
  .stage :global(.world) { --width: min(100cqw, 100cqh * 1600 / 810); }

  .verdict { margin: 0.3rem 0.3rem 0; font-size: 0.8rem; }
  .verdict p { max-height: 5.2em; margin: 0; overflow-y: auto; }
  h1 { margin: 0; font-size: 1.15rem; }
  .lanterns { --lantern-height: 1.1rem; gap: 0 0.7rem; margin: 0.1rem auto 0; padding: 0.15rem 0.6rem; border-radius: 0.8rem; }
  .lanterns li { gap: 0.25rem; }

  .corner { z-index: 1; grid-area: 1 / 2 / 3 / 3; inset: 4px 0.5rem auto auto; max-width: 8rem; font-size: 0.8rem; line-height: 1.1; }
  .deck { grid-area: 1 / 2 / 3 / 3; grid-template: 44px minmax(5rem, 1fr) auto / minmax(0, 1fr); gap: 4px; padding: 4px 0.5rem; background: var(--land); }
  .just-the-tune { grid-row: 1; place-self: center start; }
  .deck :global(.roll) { grid-row: 2; align-self: center; height: min(100%, 9rem); }
  .buttons { grid-area: 3 / 1; display: grid; grid-template-columns: auto auto; gap: 4px; }
  .buttons button { min-width: 0; padding-inline: 0.3rem; font-size: 0.85rem; }
}

/* The deck is below the sky in every other window. A tablet or an upright phone adjusts this. */
@media not ((orientation: landscape) and ((max-height: 480px) or ((pointer: coarse) and (max-height: 640px)))) {
  .encore { grid-template: auto minmax(0, 1fr) auto / minmax(0, 1fr); }
  .stage { bottom: 11rem; }

  /* The whole path gets just the room between the heading and the deck, however tall they are. */
  .stage.between { grid-row: 2 / 3; bottom: 0; }

  .verdict { margin: 0.9rem 0.8rem 0; }
  .verdict p, h1 { margin: 0 2.8rem; }
  h1 { font-size: clamp(1.4rem, 4vw, 2.1rem); }
  .lanterns { --lantern-height: 1.9rem; gap: 0.3rem 1.5rem; margin: 0.4rem auto 0; padding: 0.3rem 1.1rem; border-radius: 1.3rem; }
  .lanterns li { gap: 0.45rem; }

  /* Word that there's no sound is wider than the mute button, so the heading moves down for it. */
  .encore:has(.corner :global(small)) .verdict { padding-top: 1.5rem; }

  .deck {
    grid-row: 3;
    grid-template-columns: minmax(0, 1fr) auto;
    gap: 0.7rem 0;
    padding: 0.8rem max(1rem, 50% - 32rem) 0.9rem;
    background: linear-gradient(transparent, var(--land) 1.2rem);
  }

  .buttons { grid-area: 2 / 1 / 3 / 3; display: flex; flex-wrap: wrap; gap: 0.5rem; }
  .play { min-width: 8.5rem; }

  /* The switch is beside the roll, so that it takes no height from the picture. */
  .just-the-tune { align-self: center; margin-left: 1rem; }

  /* A finger needs larger buttons, so on a tablet the kite keeps between them and the heading. */
  @media (orientation: landscape) and (pointer: coarse) {
    .stage { grid-row: 2 / 3; bottom: 0; }
    .verdict p { max-height: 5.2em; overflow-y: auto; }
    .verdict p, h1 { margin-inline: 3.4rem; }
  }

  /* On an upright phone the buttons are two columns, and the switch is beside the clock. The
     smallest windows are squeezed further. */
  @media (max-width: 760px) and (orientation: portrait) {
    .stage { bottom: 16.5rem; }
    .buttons { display: grid; grid-template-columns: 1fr 1fr; }
    .just-the-tune { position: relative; grid-area: 2 / 1; place-self: start end; flex-direction: column; justify-content: center; gap: 0.2rem; margin: -0.2rem 0 0; font-size: 0.75rem; line-height: 1; }

    @media (max-width: 339px) { .buttons button { min-width: 0; padding-inline: 0.3rem; font-size: 0.85rem; } }

    @media (max-height: 480px) {
      .stage { bottom: 7rem; }
      .verdict { margin-top: 0.3rem; }
      .lanterns { --lantern-height: 1.2rem; margin-top: 0; }
      .deck { row-gap: 0.4rem; padding-bottom: 0.4rem; }
      .deck :global(.roll) { height: 5rem; }
    }
  }
}
