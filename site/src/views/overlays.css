.selected, .proposed { fill: var(--primary); fill-opacity: 0.2; stroke: var(--primary); stroke-width: 0.2; }
.proposed { stroke-dasharray: 0.5 0.25; }
.refused { fill: var(--trouble); stroke: var(--trouble); }

/* Only the keyboard needs a cursor. */
.cursor { fill: none; stroke-width: 0.2; }
:global(#plan:focus-visible) .cursor { stroke: var(--ink); }
