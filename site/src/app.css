.app { max-width: 120rem; margin: 0 auto; padding: 0 0.9rem 0.9rem; }

main { display: grid; gap: 0.9rem; }

.stage {
  min-width: 0;
  overflow: hidden;
  background: var(--card);
  border: 1px solid var(--border);
  border-radius: 12px;
}

.time { padding: 0.6rem 0.9rem; border-top: 1px solid var(--border); }

/* On a wide screen, the chart is as large as will leave the timeline in view. */
@media (min-width: 1000px) {
  main {
    grid-template-columns: min(100% - 27rem, max(50rem, (100dvh - 17.7rem) * 1.5)) minmax(0, 42rem);
    justify-content: center;
    align-items: start;
  }
}
