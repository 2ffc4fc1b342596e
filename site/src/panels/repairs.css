.crew-count { margin-top: 0.4rem; --label-width: 3rem; }
.headline { min-height: 2lh; margin: 0.1rem 0 0.3rem; font-weight: 600; line-height: 1.35; }

.districts { font-size: 0.86rem; --row-background: var(--card); }
.districts :global(table) { min-width: 0 !important; table-layout: auto; }
.districts :global(:is(td, th)) { height: auto; padding: 0.05rem 0.35rem; white-space: nowrap; }
b { font-weight: 600; }
.unfinished { color: var(--closed); }
