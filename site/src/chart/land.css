.graticule line { stroke: #ffffff0b; }

.shelf, .shallows { fill: none; stroke-linejoin: round; }
.shelf { stroke: #2a7f9e14; stroke-width: 52; }
.shallows { stroke: #3fa9c222; stroke-width: 20; }

.scale path { fill: none; stroke: #7f9bb3; stroke-width: 1.5; }
.scale text { fill: #7f9bb3; font-size: 14px; text-anchor: middle; }

.area {
  fill: var(--land);
  stroke: #0b2032;
  stroke-width: 1.5;
  stroke-linejoin: round;
  transition: fill 0.25s;
}

.mark { cursor: pointer; }
.mark:hover .area, .inspected .area { fill: color-mix(in srgb, var(--land) 78%, white); }

.lines { fill: none; stroke: #fdf3c8; stroke-opacity: 0.4; stroke-width: 1.3; }
.town { fill: #fdf3c8; }

.wake { stroke: transparent; stroke-width: 18; }
.mark:hover .wake, .inspected .wake { stroke: #ffffff24; }
.lane { stroke: var(--tone); stroke-width: 2.5; stroke-dasharray: 1 7; stroke-linecap: round; }
.ferry.is-closed .lane { stroke-width: 3.5; stroke-dasharray: 7 7; stroke-linecap: butt; }

.label {
  text-anchor: middle;
  paint-order: stroke;
  stroke: #081624d0;
  stroke-width: 3.5;
  stroke-linejoin: round;
  pointer-events: none;
}

.name { fill: #fff; font-size: 17px; font-weight: 650; }
.time { fill: color-mix(in srgb, var(--tone) 45%, white); font-size: 13.5px; font-weight: 550; }

.depot path { fill: #0b1b2b; stroke: var(--tone); stroke-width: 2; stroke-linejoin: round; }
.depot text { fill: var(--tone); font-size: 15px; font-weight: 700; text-anchor: middle; }
.depot.staging-site path { fill: var(--open); filter: drop-shadow(0 0 7px var(--open)); }
.depot.staging-site text { fill: #06201a; }
.depot.inspected path { stroke: #fff; stroke-width: 3; }

@media (max-width: 700px) {
  .name { font-size: 24px; }
  .time { display: none; }
}
