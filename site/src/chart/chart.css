.chart { display: flex; flex-direction: column; min-height: 0; background: #0a1d30; }

/* The chart keeps its shape in whatever room is left for it, since a drag is scaled by its width. */
.room { container-type: size; aspect-ratio: 3 / 2; min-height: 0; }

#chart {
  display: block;
  width: min(100cqw, 150cqh);
  margin: auto;
  background: radial-gradient(ellipse at 55% 45%, #10304a, #0a1d30 75%);
  user-select: none;
  /* Browsers ignore this on the handles themselves, and would scroll in place of a drag. */
  touch-action: none;
}

/* The zoom buttons sit beside the legend, where they can't cover a handle. */
.frame { overflow: visible; }
.frame :global(.zoomable-buttons) { top: calc(100% + 0.15rem); bottom: auto; }

@media (min-width: 1250px) and (max-height: 780px) {
  .chart { display: grid; grid-template: minmax(0, 1fr) / minmax(0, 1fr) 7.2rem; }
  .room { width: 100%; max-height: 100%; }
  .frame :global(.zoomable-buttons) { inset: auto auto 0.3rem calc(100% + 0.2rem); }
}
