/* The side margins match half the scrubber's thumb, so that the two line up. */
#timeline { position: relative; height: 5.6rem; margin: 0.5rem 8px 0; user-select: none; }

svg { position: absolute; width: 100%; height: 100%; overflow: visible; }
.under { fill: #38bdf81c; }
.curve { fill: none; stroke: #ffffffb0; stroke-width: 2; vector-effect: non-scaling-stroke; }

.day, .playhead { position: absolute; top: 0; bottom: 0; }

.day {
  display: flex;
  align-items: end;
  padding-left: 0.9rem;
  border-left: 1px solid var(--border);
  color: var(--muted-foreground);
  font-size: 0.75rem;
}

.playhead { bottom: -0.6rem; border-left: 1.5px solid var(--primary); }

.timing {
  position: absolute;
  display: grid;
  place-items: center;
  width: 20px;
  height: 20px;
  min-height: 0;
  translate: -50% -50%;
  border-radius: 50%;
  background: #fff;
  color: #07131f;
  font-size: 11px;
  font-weight: 750;
  line-height: 1;
  cursor: grab;
  touch-action: none;
}

.timing::before { content: ""; position: absolute; inset: -9px; }
.timing.chosen { background: var(--primary); box-shadow: 0 0 0 2px #fff; z-index: 1; }

.timing small {
  position: absolute;
  bottom: 125%;
  color: #bfe6fb;
  font-size: 11px;
  font-weight: 450;
  white-space: nowrap;
  pointer-events: none;
}

/* Near an edge, a label goes on the inner side of its handle. */
.timing.early small { left: 50%; }
.timing.late small { right: 50%; }
.timing.high small { top: 125%; bottom: auto; }

@media (max-width: 600px) {
  .timing:not(.chosen) small { display: none; }
}
