.legend {
  display: flex;
  flex: none;
  flex-wrap: wrap;
  align-content: center;
  gap: 0.1rem 0.85rem;
  min-height: 2.5rem;
  margin: 0;
  padding: 0.3rem 7.5rem 0.3rem 0.9rem;
  color: #a9bfd3;
  font-size: 0.78rem;
  list-style: none;
}

li { display: flex; align-items: center; gap: 0.35rem; margin: 0; }
i { flex: none; width: 12px; height: 12px; }
.land { border: 1px solid var(--tone); border-radius: 3px; background: var(--land); }
.ring { border-radius: 50%; }
.crews { border: 2px solid var(--closed); }
.ferries { border: 1.5px dashed var(--ferry-limit); }
.depot { background: var(--tone); clip-path: polygon(0 100%, 0 38%, 50% 0, 100% 38%, 100% 100%); }

@media (min-width: 1250px) and (max-height: 780px) {
  .legend { flex-flow: column; gap: 0.5rem; padding: 0.8rem 0.3rem 2.5rem 0.5rem; line-height: 1.2; }
}
