.toolbar { display: flex; flex-wrap: wrap; align-items: center; gap: 0.3rem; margin-bottom: 0.5rem; }
.toolbar .segmented { margin-right: auto; }

.note { margin: 0.2rem 0 0; color: var(--muted-foreground); font-size: 0.82rem; }
