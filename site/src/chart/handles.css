.knob, .margins { cursor: grab; outline: none; }
.knob:active, .margins:active { cursor: grabbing; }
.face { transition: scale 0.12s; }
.knob:is(:hover, :focus-visible, .nearest) .face { scale: 1.18; }
.margin { fill: transparent; }

/* The focus ring can cross other handles, so a press goes through it. */
.knob .face .focus-ring { fill: none; stroke: none; pointer-events: none; }
.knob:focus-visible .face .focus-ring { stroke: var(--primary); stroke-width: 2.5; }

text { text-anchor: middle; pointer-events: none; }
.letter { fill: #07131f; font-size: 13px; font-weight: 750; }

.caption {
  fill: #bfe6fb;
  font-size: 13px;
  paint-order: stroke;
  stroke: #081624c0;
  stroke-width: 3;
  stroke-linejoin: round;
}

.waypoint circle { fill: #fff; stroke: #07131f; stroke-width: 2; }
.waypoint.chosen circle { fill: var(--primary); stroke: #fff; }

.bend circle { fill: #0d2438; stroke: #ffffffb0; stroke-width: 1.3; }
.bend path { stroke: #fff; stroke-width: 1.5; }
.no-room { opacity: 0; pointer-events: none; }

.radius path { fill: var(--primary); stroke: #fff; stroke-width: 2; }
.reach, .spoke { fill: none; stroke: var(--primary); stroke-opacity: 0.5; pointer-events: none; }

/* A finger needs larger handles on a chart that's drawn small. */
@media (max-width: 700px) {
  .margin, .face, .knob:is(:hover, :focus-visible, .nearest) .face { scale: 2; }
  .caption { display: none; }
}
