.reading { color: var(--dim); font-size: 0.85rem; }
.airspeed { color: var(--paper); font-variant-numeric: tabular-nums; }
.scale { position: relative; height: 4.5rem; margin-top: 0.2rem; }

.bar {
  position: absolute;
  top: 0.15rem;
  display: grid;
  place-content: center;
  height: 1.3rem;
  border-radius: 0.3rem;
  background: color-mix(in oklab, var(--tone) 20%, var(--land));
  color: var(--tone);
  font-size: 0.8rem;
  font-weight: 600;
  transition: background 0.08s;
}

.bar.lower { top: 1.65rem; }
.bar.due { outline: 2px solid var(--tone); }
.bar.sounding { background: var(--tone); color: var(--ink); }

/* The needle passes behind a name. */
.bar:not(.drone) span { z-index: 1; background: inherit; }

.bar.drone { top: 3.15rem; height: 0.2rem; place-content: start end; font-size: 0.7rem; font-weight: 400; }
.bar.drone span { margin-top: 0.4rem; color: var(--dim); }
.bar.drone.lower { top: 3.4rem; justify-content: start; }
.bar.drone.lower span { margin-top: 0.15rem; }

.needle {
  position: absolute;
  top: -0.1rem;
  bottom: 0.7rem;
  width: 3px;
  margin-left: -1.5px;
  border-radius: 2px;
  background: #fff;
  box-shadow: 0 0 0 1.5px var(--land);
}
