[role="status"] { min-height: 3em; margin-top: 0.5rem; }
p { margin: 0; color: var(--dim); }
.note.sounding { border-radius: 0.2rem; background: var(--tone); box-shadow: 0 0 0 2px var(--tone); color: var(--ink); }

.rack { display: grid; grid-template-columns: repeat(7, minmax(0, 1fr)); gap: 0.15rem; }

.flute {
  display: grid;
  grid-template-rows: 4rem auto auto;
  place-items: end center;
  padding: 0.35rem 0;
  border-radius: 0.5rem;
  color: var(--dim);
  text-align: center;
}

.flute:hover { background: #ffffff14; }
.flute b { margin-top: 0.25rem; font-weight: 600; }
.flute small { font-size: 0.66rem; white-space: nowrap; }
.flute[aria-pressed="true"] b { color: var(--tone); }

/* A tube with a joint near each end and a mouth in the middle. A higher flute is a shorter one. */
.bamboo {
  --cane: #4d4a58;
  width: calc(1.25rem - var(--rank) * 0.06rem);
  height: calc(4rem - var(--rank) * 0.3rem);
  border-radius: 0.35rem;
  background:
    radial-gradient(0.17rem 0.35rem, var(--land) 90%, transparent),
    linear-gradient(transparent 14%, #0006 0 18%, transparent 0 82%, #0006 0 86%, transparent 0),
    linear-gradient(90deg, #0003, #fff3 35%, #0004),
    var(--cane);
  transition: translate 0.15s;
}

[aria-pressed="true"] .bamboo { --cane: var(--tone); translate: 0 -0.15rem; }
.unreachable .bamboo { opacity: 0.35; }
