.report { display: grid; grid-template-columns: minmax(0, 1fr); gap: 24px; print-color-adjust: exact; }
.report > header { margin: 0; }
.facts { display: grid; grid-template-columns: repeat(auto-fill, minmax(max(22%, 10rem), 1fr)); gap: 12px; margin: 0; }
dt { color: var(--muted-foreground); font-size: 12px; font-weight: 400; }
dd { margin: 0; font-weight: 600; }
h3 { margin: 0 0 8px; }
h3 small { margin-inline-start: 6px; font-weight: 400; }

.figure { line-height: 1.6; white-space: nowrap; }
.over { padding: 0 4px; border: 1px solid; border-radius: 3px; color: var(--destructive); font-weight: 700; }
.key { margin: 6px 0 0; font-size: 12px; }

.maps { display: grid; grid-template-columns: repeat(auto-fill, minmax(max(40%, 18rem), 1fr)); gap: 24px; }
.map { break-inside: avoid; }
.map:first-child { grid-column: 1 / -1; }
.map :global(svg) { max-height: 42rem; }

@media print {
  button { display: none; }
  .booth-table { zoom: 0.72; }
  .booth-table :global(td) { height: auto; padding-block: 4px; }
  .map :global(svg) { max-height: 12cm; }

  /* Chromium can misjudge the height of a grid that runs over a sheet, and start what follows too
     soon. So on paper, whatever can run over is a block or a float. */
  .report, .map :global(.trouble) { display: block; }
  .report > * + * { margin-top: 24px; }
  .map :global(.trouble li + li) { margin-top: 8px; }
  .maps { display: flow-root; }
  .map + .map { float: left; width: calc(50% - 12px); margin-top: 24px; }
  .map:nth-child(even) { clear: left; margin-right: 24px; }
}
