.songs { display: grid; gap: 0.3rem; max-height: 10.5rem; margin: 0.25rem 0 0; padding: 0; overflow-y: auto; list-style: none; }
.song { grid-template-columns: minmax(0, 1fr) auto; gap: 0 0.5rem; width: 100%; padding: 0.25rem 0.7rem; overflow: clip; outline-offset: -4px; }

.actions { display: grid; grid-auto-flow: column; gap: 0.3rem; margin: 0.3rem 0 0.2rem; }
.actions button { outline-offset: -2px; }
.address { word-break: break-all; }

#delete-question { margin: 0 0 1rem; color: inherit; font: 1.05rem var(--font-sans); }
.answers { display: flex; justify-content: end; gap: 0.5rem; }
