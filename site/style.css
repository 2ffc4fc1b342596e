@import "stet/look";

@palette { color: #38bdf8; gray: cool }

:root {
  --open: #5eead4;
  --closing: #fcd34d;
  --closed: #fb7185;
  --reopened: #93c5fd;
  --background: #07131f;
  --card: #0d1e2f;
  --popover: #12273b;
  --muted: #152b40;
  --border: #1e3850;
  --font-size: 15px;
  font-variant-numeric: tabular-nums;
}

/* A place's status sets the color of its marks, and of its land. */
.is-open { --tone: var(--open); --land: #2c6a5b; }
.is-closing { --tone: var(--closing); --land: #7d6a37; }
.is-closed { --tone: var(--closed); --land: #8c3547; }
.is-reopened { --tone: var(--reopened); --land: #3c5f8a; }
