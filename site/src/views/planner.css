.planner { display: grid; grid-template-columns: minmax(0, 1fr); }
.desk { display: flex; flex-direction: column; min-height: 0; }

aside { display: flex; flex-direction: column; gap: 12px; padding: 10px 18px 18px; background: var(--card); }
aside > :global(*) { flex: none; }
.panel { display: grid; gap: 18px; margin: 0; padding: 0; }
aside :global(p) { margin: 0; }
aside :global(section) { display: grid; gap: 8px; }
aside :global(h2) { margin: 0; font-size: 14px; }

@media (min-width: 900px) {
  .planner { grid-template-columns: minmax(0, 1fr) 350px; height: calc(100dvh - var(--bar-height)); }
  aside { overflow-y: auto; border-inline-start: 1px solid var(--border); }
}
