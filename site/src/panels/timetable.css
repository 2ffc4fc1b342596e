.kinds { margin-top: 0.8rem; }
.note { margin: 0.5rem 0; color: var(--muted-foreground); font-size: 0.82rem; }

.timetable { font-size: 0.86rem; --row-background: var(--card); }
.timetable :global(table) { min-width: 0 !important; table-layout: auto; }
.timetable :global(:is(td, th)) { height: auto; padding: 0.28rem 0.35rem; white-space: nowrap; }
.timetable :global(td:nth-child(2)) { width: 100%; }

.place { display: flex; align-items: center; gap: 0.4rem; min-height: 0; font: inherit; white-space: nowrap; }
.place:hover { text-decoration: underline; }
.place::before { content: ""; flex: none; width: 7px; height: 7px; border-radius: 50%; background: var(--tone); }

.span { display: block; width: 100%; min-width: 2.5rem; height: 16px; }
.day { fill: var(--muted); }
.any-track { fill: #8c3547; }
.forecast { fill: var(--closed); }
.now { fill: #fff; }

@media (max-width: 480px) {
  .timetable :global(:is(td, th)) { padding-inline: 0.2rem; }
  .timetable :global(td:nth-child(2)) { width: 15%; }
  .place { text-align: left; white-space: normal; }
}
