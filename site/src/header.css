header { display: flex; flex-wrap: wrap; align-items: center; gap: 0.3rem; min-height: 3.5rem; padding: 0.4rem 0; }

h1 { display: flex; align-items: center; gap: 0.5rem; margin: 0 0.8rem 0 0; font-size: 1.2rem; }
h1 :global(svg) { color: var(--primary); }
.hint { margin: 0 auto 0 0; color: #a9bfd3; font-size: 0.92rem; }
select { width: auto; }

@media (max-width: 1199px) {
  h1 { margin-right: auto; }
  .hint { order: 1; width: 100%; }
}

@media (max-width: 600px) {
  h1 { width: 100%; }
  select { flex: 1; width: 0; }
}
