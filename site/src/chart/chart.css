#chart {
  display: block;
  width: 100%;
  background: radial-gradient(ellipse at 55% 45%, #10304a, #0a1d30 75%);
  user-select: none;
  /* Browsers ignore this on the handles themselves, and would scroll in place of a drag. */
  touch-action: none;
}
