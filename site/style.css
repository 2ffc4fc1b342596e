@import "stet/look";

@palette { color: #38bdf8; gray: cool }

:root {
  --open: #5eead4;
  --closing: #fcd34d;
  --closed: #fb7185;
  --reopened: #93c5fd;
  --ferry-limit: #c4b5fd;
  --repair: #fdba74;
  --background: light-dark(#fff, #07131f);
  --card: light-dark(#fff, #0d1e2f);
  --popover: light-dark(#fff, #12273b);
  --muted: light-dark(#fff, #152b40);
  --secondary: light-dark(#fff, #152b40);
  --accent: light-dark(#fff, #172f46);
  --muted-foreground: light-dark(#445, #97aec4);
  --border: #1e3850;
  --font-size: 15px;
  font-variant-numeric: tabular-nums;
}

/* A place's status sets the color of its marks, and of its land. */
.is-open { --tone: var(--open); --land: #2c6a5b; }
.is-closing { --tone: var(--closing); --land: #7d6a37; }
.is-closed { --tone: var(--closed); --land: #8c3547; }
.is-reopened { --tone: var(--reopened); --land: #3c5f8a; }

/* Each of the hardest-hit lines has a color, which its crew and their route share. */
.crew-0 { --crew: #fb923c; }
.crew-1 { --crew: #e879f9; }
.crew-2 { --crew: #a3e635; }
