.app { max-width: 120rem; margin: 0 auto; padding: 0 0.9rem 0.9rem; }

main { display: grid; gap: 0.9rem; }

.stage {
  min-width: 0;
  overflow: hidden;
  background: var(--card);
  border: 1px solid var(--border);
  border-radius: 12px;
}

.time { padding: 0.6rem 0.9rem; border-top: 1px solid var(--border); }

/* On a wide screen the page fits the window, and the chart shrinks to leave the timeline in view. */
@media (min-width: 1000px) {
  .app { display: grid; grid-template-rows: auto minmax(0, 1fr); height: 100dvh; min-height: 32rem; }

  /* The stage is about as wide as a chart of that height needs. */
  main {
    --stage: calc((100dvh - 17.7rem) * 1.5);
    grid-template: minmax(0, 1fr) / min(100% - 27rem, max(50rem, var(--stage))) minmax(0, 42rem);
    justify-content: center;
  }

  .stage { display: flex; flex-direction: column; align-self: start; max-height: 100%; }
}

/* In a wide, low window, the legend is beside the chart. */
@media (min-width: 1250px) and (max-height: 780px) {
  main { --stage: calc((100dvh - 15.2rem) * 1.5 + 7.2rem); }
}
