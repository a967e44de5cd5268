.drawing { display: block; width: 100%; height: auto; user-select: none; }
.drawing :global(*) { pointer-events: none; }

/* Text is centered by a shift, since browsers misplace the baselines of such tiny fonts. */
text { text-anchor: middle; transform: translateY(0.35em); text-rendering: geometricPrecision; font-size: 1.05px; font-weight: 600; }

.floor { fill: var(--floor); }
.band { fill: var(--exit); shape-rendering: crispEdges; }
.ruling { fill: url(#ruling); }
#ruling path { fill: none; stroke: var(--ink); stroke-width: 0.06; opacity: 0.16; }
.walls { fill: none; stroke: var(--ink); stroke-width: 0.4; }

/* A zone has no wash of color, which would change the bands' shades. */
.zone rect { fill: none; stroke: var(--zone); stroke-width: 0.12; }
.zone[data-kind="aisle"] rect { stroke-dasharray: 0.7 0.35; }
.zone[data-kind="keep_clear"] rect { fill: url(#stipple); }
#stipple circle { fill: var(--zone); opacity: 0.55; }
.zone-name text { fill: var(--ink); stroke: var(--floor); stroke-width: 0.16; stroke-linejoin: round; paint-order: stroke; font-size: 1px; font-style: italic; font-weight: 500; }

.dead-end { fill: url(#hatching); }
#hatching rect { fill: var(--ink); opacity: 0.45; }
.trouble-area { fill: var(--trouble); fill-opacity: 0.5; shape-rendering: crispEdges; }
.no-exits .trouble-area { fill-opacity: 0.08; }
.leaders { stroke: var(--trouble); stroke-linecap: round; }
.pin circle { fill: var(--trouble); stroke: white; stroke-width: 0.18; }
.pin text { fill: white; }

.piece rect { fill: var(--booth); stroke: var(--ink); stroke-width: 0.09; }
.piece text { fill: var(--ink); }
/* A number is set large and scaled down, since browsers measure glyphs in whole units. */
.piece .tenfold { font-size: 10.5px; }
.piece .name { font-size: 0.85px; font-weight: 450; }
.piece[data-kind="obstacle"] rect { fill: var(--obstacle); }
.piece[data-kind="obstacle"] text { fill: white; font-size: 1px; }

.approach { fill: none; stroke: var(--exit); stroke-width: 0.2; }
.opening { fill: var(--floor); }
.doors { fill: var(--exit); fill-opacity: 0.35; stroke: var(--exit); stroke-width: 0.1; }
.sign rect { fill: var(--exit); }
.sign text { fill: white; }
.sign .letter { font-size: 1.5px; font-weight: 750; }
.sign .load { font-size: 0.78px; }
.exit.closed { --exit: var(--obstacle); }
.closed .doors { display: none; }
.closed .opening { fill: var(--trouble); }
