.selected, .proposed { fill: var(--primary); fill-opacity: 0.2; stroke: var(--primary); stroke-width: 0.2; }
.proposed { stroke-dasharray: 0.5 0.25; }
.refused { fill: var(--trouble); stroke: var(--trouble); }

/* Only the keyboard needs a cursor. */
.cursor { fill: none; stroke-width: 0.2; }
:global(#plan:focus-visible) .cursor { stroke: var(--ink); }

.route { fill: var(--ink); }
.route path { fill: none; stroke: var(--ink); stroke-width: 0.28; stroke-linecap: round; stroke-dasharray: 0 0.55; }
.route text { fill: var(--floor); font-size: 1px; font-weight: 600; text-anchor: middle; text-rendering: geometricPrecision; }
