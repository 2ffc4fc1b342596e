/* The side margins match half the scrubber's thumb, so that the two line up. */
#timeline { position: relative; height: 5.6rem; margin: 0.5rem 8px 0; user-select: none; }

svg { position: absolute; width: 100%; height: 100%; overflow: visible; }
.under { fill: #38bdf81c; }
.curve { fill: none; stroke: #ffffffb0; stroke-width: 2; vector-effect: non-scaling-stroke; }

.day, .playhead { position: absolute; top: 0; bottom: 0; }

.day {
  display: flex;
  align-items: end;
  padding-left: 0.9rem;
  border-left: 1px solid var(--border);
  color: var(--muted-foreground);
  font-size: 0.75rem;
}

.playhead { bottom: -0.6rem; border-left: 1.5px solid var(--primary); }

/* A handle's margin has to lie under every face. So it can't have a z-index or a transform, either
   of which would keep it together with its own face. */
.timing {
  position: absolute;
  width: 20px;
  height: 20px;
  min-height: 0;
  margin: -10px;
  border-radius: 50%;
  cursor: grab;
  touch-action: none;
}

.timing::before { content: ""; position: absolute; inset: -9px; }

.face {
  position: absolute;
  inset: 0;
  z-index: 1;
  display: grid;
  place-items: center;
  border-radius: 50%;
  background: #fff;
  color: #07131f;
  font-size: 11px;
  font-weight: 750;
  line-height: 1;
}

.chosen .face { inset: -2px; z-index: 2; border: 2px solid #fff; background: var(--primary); }

.timing small {
  position: absolute;
  bottom: 125%;
  color: #bfe6fb;
  font-size: 11px;
  font-weight: 450;
  white-space: nowrap;
  pointer-events: none;
}

/* Near an edge, a label goes on the inner side of its handle. */
.timing.early small { left: 50%; }
.timing.late small { right: 50%; }
.timing.high small { top: 125%; bottom: auto; }

@media (max-width: 600px) {
  .timing:not(.chosen) small { display: none; }
}
