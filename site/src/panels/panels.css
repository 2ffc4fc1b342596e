aside {
  display: flex;
  flex-direction: column;
  min-width: 0;
  overflow: hidden;
  background: var(--card);
  border: 1px solid var(--border);
  border-radius: 12px;
}

.verdict {
  display: grid;
  flex: none;
  grid-template-columns: auto 1fr;
  gap: 0.15rem 0.7rem;
  align-content: start;
  min-height: 6.4rem;
  padding: 0.9rem 1rem;
  background: linear-gradient(135deg, color-mix(in srgb, var(--tone) 20%, transparent), transparent);
}

.verdict :global(svg) { grid-row: span 2; width: 1.9rem; height: 1.9rem; color: var(--tone); }
.verdict h2 { margin: 0; font-size: 1.3rem; }
.verdict p { margin: 0; color: #c5d6e6; font-size: 0.92rem; }

/* The verdict makes room for its button, so that the panel below keeps most of its height. */
.verdict:has(.follow) { row-gap: 0; padding-block: 0.55rem; }
.follow { grid-column: 2; justify-self: start; font-size: 0.92rem; }

aside :global([role="tablist"]) { flex: none; padding: 0 1rem; }
.panel { position: relative; flex: 1; min-height: 0; margin: 0; padding: 0 1rem 1rem; overflow-y: auto; }

.panel :global(h3) {
  display: flex;
  justify-content: space-between;
  margin: 1.1rem 0 0.4rem;
  color: var(--muted-foreground);
  font-size: 0.75rem;
  font-weight: 600;
  letter-spacing: 0.06em;
  text-transform: uppercase;
}

/* All four tabs fit a phone. */
@media (max-width: 480px) {
  aside :global([role="tablist"]) { justify-content: space-between; gap: 0; padding: 0 0.7rem; }
  aside :global([role="tab"]) { font-size: 0.88rem; }
}
