.transport { display: flex; flex-wrap: wrap; align-items: center; gap: 0.5rem 0.9rem; }
.transport > .primary { min-width: 6rem; }
.clock { margin: 0 auto 0 0; font-size: 1.35rem; font-weight: 650; }
.scrubber { display: block; width: 100%; margin: 0; }
