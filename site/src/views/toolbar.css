.toolbar { display: flex; flex-wrap: wrap; align-items: center; gap: 8px; padding: 10px 16px 0; }
select { width: auto; }
.history { display: flex; margin-inline-start: auto; }

/* Beside the side panel, a narrow window has room for the tools' names, but not their icons too. */
@media (min-width: 900px) and (max-width: 1000px) {
  .segmented :global(svg) { display: none; }
}
