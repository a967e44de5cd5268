.impact { padding: 10px 12px; border: 1px dashed transparent; border-radius: var(--radius); background: var(--muted); }
.impact.preview { border-color: var(--primary); }
h2 { display: flex; align-items: center; justify-content: space-between; }
ul { display: grid; gap: 2px; margin: 0; padding-inline-start: 18px; font-size: 13px; }
