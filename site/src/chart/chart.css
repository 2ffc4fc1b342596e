#chart {
  display: block;
  width: 100%;
  background: radial-gradient(ellipse at 55% 45%, #10304a, #0a1d30 75%);
  user-select: none;
  /* Browsers ignore this on the handles themselves, and would scroll in place of a drag. */
  touch-action: none;
}

/* The zoom buttons sit beside the legend, where they can't cover a handle. */
.frame { overflow: visible; }
.frame :global(.zoomable-buttons) { top: calc(100% + 0.15rem); bottom: auto; }
