path, circle { pointer-events: none; }

.swath { fill: #fb718514; }
.cone { fill: #ffffff0c; }

.track { fill: none; stroke: #ffffff47; stroke-width: 1.2; stroke-dasharray: 5 6; }
.track.forecast { stroke: #ffffffa0; stroke-dasharray: none; }
.track.shown { stroke: #fff; stroke-width: 2.5; }

.shade { fill: #ffffff0e; }
.cloud { fill: #f2f8ff2e; }
.eye { fill: #081624; stroke: #fff; stroke-width: 2; }

.crew-limit { fill: none; stroke: var(--closed); stroke-width: 2.2; }
.ferry-limit { fill: none; stroke: var(--ferry-limit); stroke-width: 1.5; stroke-dasharray: 3 5; }
