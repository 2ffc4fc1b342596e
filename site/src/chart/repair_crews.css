path, .party { pointer-events: none; }

.damaged, .route { fill: none; stroke: var(--repair); stroke-linecap: round; stroke-linejoin: round; }
.damaged { stroke-width: 9; stroke-opacity: 0.25; }
.route { stroke-width: 1.8; stroke-opacity: 0.8; }

.party rect { fill: var(--repair); stroke: #07131f; stroke-width: 2; }
.party text { fill: #07131f; font-size: 16px; font-weight: 700; text-anchor: middle; }
