.songs { display: grid; gap: 0.3rem; max-height: 10.5rem; margin: 0.25rem 0 0; padding: 0; overflow-y: auto; list-style: none; }

.song {
  display: grid;
  grid-template-columns: minmax(0, 1fr) auto;
  gap: 0 0.5rem;
  width: 100%;
  padding: 0.25rem 0.7rem;
  overflow: clip;
  border-radius: var(--radius);
  outline-offset: -4px;
  background: linear-gradient(165deg, var(--zenith), var(--upper) 75%, var(--lower) 140%);
  color: var(--paper);
  text-align: start;
}

.song:hover { filter: brightness(1.2); }
.song[aria-pressed="true"] { box-shadow: inset 0 0 0 2px var(--gold); }
.song small { color: #e4e0f0; }
.title { grid-column: 1 / -1; }

.actions { display: grid; grid-auto-flow: column; gap: 0.3rem; margin: 0.3rem 0 0.2rem; }
.actions button { outline-offset: -2px; }
.address { word-break: break-all; }

#delete-question { margin: 0 0 1rem; color: inherit; font: 1.05rem var(--font-sans); }
.answers { display: flex; justify-content: end; gap: 0.5rem; }
