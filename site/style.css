@import "stet/look";

@palette { color: #f2b45a; gray: cool }

:root {
  color-scheme: dark;
  --font-heading: "Palatino Linotype", Palatino, "Noto Serif", Cambria, serif;
  --radius: 10px;
  --ink: #171733;
  --land: #0b1420;
  --paper: #fdf3e0;
  --dim: #c3bfd4;
  --gold: #ffd07d;
  --panel: #0d1226d9;
  --hairline: #ffffff24;
}

body { margin: 0; background: var(--land); }

/* Each flute has one color, wherever it's drawn. */
.flute-ho { --tone: #ff9494; }
.flute-xu { --tone: #ffb86e; }
.flute-xang { --tone: #ffe985; }
.flute-xe { --tone: #a3f0a4; }
.flute-cong { --tone: #76e6e8; }
.flute-liu { --tone: #a3c2ff; }
.flute-u { --tone: #e6b1ff; }
.flute-mother, .flute-father, .flute-none { --tone: #e6d9c3; }

.evening-breeze { --zenith: #1c2b5e; --upper: #4b4a8a; --lower: #b9678a; --skyline: #ffbd78; }
.evening-buffalo { --zenith: #27304f; --upper: #63506f; --lower: #bd6f55; --skyline: #ffcb6b; }
.evening-lotus { --zenith: #123650; --upper: #2f6277; --lower: #a47b9a; --skyline: #ffc0b5; }
.evening-rain { --zenith: #161f30; --upper: #34475c; --lower: #63787f; --skyline: #e2cf92; }
.evening-moon { --zenith: #0d1238; --upper: #252c6b; --lower: #62468b; --skyline: #ee9b7e; --moon: inline; }
.evening-tonight { --zenith: #231a4d; --upper: #5c3577; --lower: #b8506c; --skyline: #ff9f68; }

.game { position: fixed; inset: 0; overflow: clip; color: var(--paper); }

/* The stage is the part of the window that no panel covers. The world is the part of the picture
   that a kite can reach. On a tall screen it's wider than the stage, and pans to follow the kite. */
.stage { position: absolute; inset: 0 0 7rem; container-type: size; }

/* This changes at every frame. If it were inherited, every shape would be restyled each time. */
@property --pan { syntax: "<number>"; inherits: false; initial-value: 0.5; }

.world {
  --width: min(max(100cqw, 135cqh), 100cqh * 1600 / 810);
  --spare: calc(100cqw - var(--width));
  position: absolute;
  bottom: calc(var(--width) * -90 / 1600);
  width: var(--width);
  aspect-ratio: 16 / 9;
  translate: calc(max(0px, var(--spare) / 2) + var(--pan) * min(0px, var(--spare)));
}

/* To show a whole path, it's never wider than the stage. Of the 810 above the stage's bottom edge,
   no kite gets into the top 60. */
.world.whole { --width: min(100cqw, 100cqh * 1600 / 750); }

/* Each drawing is a layer of its own, so that the still ones aren't painted again at every frame. */
.world > svg {
  position: absolute;
  inset: 0;
  width: 100%;
  height: 100%;
  max-width: none;
  overflow: visible;
  will-change: transform, opacity;
}

.game button:not(.primary, .danger, .plain) { background: #ffffff14; border-color: var(--hairline); color: var(--paper); }
.game button:not(.primary, .danger, .plain, [aria-disabled="true"]):hover:enabled { background: #ffffff2b; }
.game dialog { width: 20rem; background: #151a33; overflow-wrap: anywhere; }
.game h1, .game h2 { font-weight: 400; }

/* The mute button is here on every screen but a flight's. */
.corner { position: absolute; top: 0.9rem; right: 1.2rem; }

/* A button in an evening's colors, for which it also has a class such as evening-rain. */
.tile {
  display: grid;
  border-radius: var(--radius);
  background: linear-gradient(165deg, var(--zenith), var(--upper) 75%, var(--lower) 140%);
  color: var(--paper);
  text-align: start;
}

.tile:hover { filter: brightness(1.2); }
.tile[aria-pressed="true"] { box-shadow: inset 0 0 0 2px var(--gold); }
.tile small { color: #e4e0f0; }
.tile .title { grid-column: 1 / -1; }
.tile .wind { display: flex; align-items: center; gap: 0.3rem; }

/* The first screen and the editor are each a panel beside the sky, or on a phone below it. It
   scrolls behind its footer. Each sets --footer-room, the height that's kept clear for that, and
   --footer-bottom, the space under its buttons. */
.panel {
  --gutter: 1.6rem;
  position: absolute;
  inset: 0 auto 0 0;
  display: flex;
  flex-direction: column;
  width: 26rem;
  padding: 0 var(--gutter);
  overflow-y: auto;
  background: var(--panel);
}

.panel .heading { display: flex; justify-content: space-between; align-items: baseline; }
.panel h2 small { margin-left: 0.4rem; color: var(--dim); font: 0.85rem var(--font-sans); }

.panel > footer {
  position: sticky;
  bottom: 0;
  display: grid;
  margin-inline: calc(-1 * var(--gutter));
  padding: 0.5rem var(--gutter) var(--footer-bottom);
  backdrop-filter: blur(12px);
}

/* A panel's scroll padding keeps other things from behind these buttons, and isn't meant for them. */
.panel > footer button { scroll-margin-block: var(--footer-room) calc(-1 * var(--footer-room)); }

@media (max-width: 760px) and (orientation: portrait) {
  .panel { --gutter: 1rem; right: 0; width: auto; background: var(--land); }
  .panel > footer { padding-bottom: 0.5rem; background: var(--land); }
}
