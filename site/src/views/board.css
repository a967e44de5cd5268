/* The caption keeps its height, so that the plan never shifts under a drag. */
.caption { display: flex; flex: none; justify-content: space-between; gap: 2px 16px; height: 30px; padding: 8px 16px 0; font-size: 13px; line-height: 1.2; }
.fitting { font-variant-numeric: tabular-nums; }
.board { flex: 1 1 75vw; min-height: 0; margin: 0 8px; }
.board :global(.zoomable-frame) { background: none; }
.board :global(#plan) { cursor: crosshair; touch-action: none; outline-offset: -2px; }
.board :global(#plan:not(:focus-visible)) { outline: none; }
.board :global(#plan[data-tool="select"]) { cursor: default; }
.board :global(#plan[data-tool="pan"]) { cursor: grab; }

@media (max-width: 1100px) {
  .caption { flex-direction: column-reverse; justify-content: start; height: 58px; }

  /* This keeps the zoom buttons off the corner of the hall. */
  .board { flex-basis: 85vw; }
  .board :global(.zoomable-frame) { height: calc(100% - 40px); }
}
