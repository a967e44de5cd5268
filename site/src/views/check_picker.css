.checks { display: flex; flex: none; gap: 8px; padding: 4px 16px 12px; overflow-x: auto; }
button { flex: 1 0 8.5rem; flex-direction: column; gap: 2px; height: auto; padding: 8px; }
button[aria-pressed="true"] { background: var(--card); border-color: var(--primary); box-shadow: 0 0 0 1px var(--primary); }
small { display: flex; align-items: center; gap: 4px; }
