.help { width: min(44rem, 100vw - 2rem); max-width: none; }
h2 { outline: none; }
h3 { margin: 1rem 0 0.3rem; color: var(--primary); font-size: 0.95rem; }
ul, p { margin: 0; }
ul { padding-left: 1.2rem; }
li { margin: 0.2rem 0; }
footer { display: flex; align-items: center; justify-content: space-between; gap: 1rem; }
small { color: var(--muted-foreground); }
