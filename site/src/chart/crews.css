path, circle { pointer-events: none; }

.damaged, .route { fill: none; stroke: var(--crew); stroke-linecap: round; stroke-linejoin: round; }
.damaged { stroke-width: 9; stroke-opacity: 0.4; }
.route { stroke-width: 2.2; }

.truck circle { fill: var(--crew); stroke: #07131f; stroke-width: 2; }
.truck path { fill: #07131f; }
