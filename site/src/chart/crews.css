.damaged, .route, .truck, .party { pointer-events: none; }

.damaged, .route { fill: none; stroke: var(--crew); stroke-linecap: round; stroke-linejoin: round; }
.damaged { stroke-width: 9; stroke-opacity: 0.4; }
.route { stroke-width: 2.2; }

/* The repair plan has many more lines and routes, so they share one color and are fainter. */
.repair { --crew: var(--repair); }
.damaged.repair { stroke-opacity: 0.25; }
.route.repair { stroke-width: 1.8; stroke-opacity: 0.8; }

.truck circle, .party rect { fill: var(--crew); stroke: #07131f; stroke-width: 2; }
.truck path, .party text { fill: #07131f; }
.party text { font-size: 16px; font-weight: 700; text-anchor: middle; }
