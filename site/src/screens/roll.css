.roll {
  position: relative;
  display: grid;
  grid-template-columns: 3rem minmax(0, 1fr);
  grid-auto-rows: minmax(0, 1fr);
  gap: 1px 0;
  height: 6.5rem;
}

.name { align-self: center; color: var(--tone); font-size: 0.72rem; line-height: 1; }
.lane { width: 100%; height: 100%; background: #ffffff0d; fill: var(--tone); }
.span { opacity: 0.5; }

/* A note that's played twice in a row would look like one. */
.short .credit { stroke: var(--land); vector-effect: non-scaling-stroke; }

.overlay { position: absolute; inset: 0 0 0 3rem; }
