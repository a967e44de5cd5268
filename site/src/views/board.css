/* The hint keeps its height, so that the plan never shifts under a drag. */
.hint { flex: none; height: 30px; padding: 8px 16px 0; color: var(--muted-foreground); font-size: 13px; line-height: 1.2; }
.board { flex: 1 1 75vw; min-height: 0; margin: 0 8px; }
.board :global(.zoomable-frame) { background: none; }
.board :global(#plan) { cursor: crosshair; touch-action: none; }

.outlines { fill: var(--primary); fill-opacity: 0.2; stroke: var(--primary); stroke-width: 0.2; }
.outlines.refused { fill: var(--trouble); stroke: var(--trouble); stroke-dasharray: 0.4 0.3; }
