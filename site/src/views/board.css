/* The hint keeps its height, so that the plan never shifts under a drag. */
.hint { flex: none; height: 30px; padding: 8px 16px 0; color: var(--muted-foreground); font-size: 13px; line-height: 1.2; }
.board { flex: 1 1 75vw; min-height: 0; margin: 0 8px; }
.board :global(.zoomable-frame) { background: none; }
.board :global(#plan) { cursor: crosshair; touch-action: none; outline-offset: -2px; }
.board :global(#plan:not(:focus-visible)) { outline: none; }
.board :global(#plan[data-tool="select"]) { cursor: default; }
.board :global(#plan[data-tool="pan"]) { cursor: grab; }
