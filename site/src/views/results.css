.figures { display: flex; justify-content: space-between; gap: 8px; margin: 0; }
dt { color: var(--muted-foreground); font-size: 12px; font-weight: 400; }
dd { margin: 0; font-size: 22px; font-weight: 650; font-variant-numeric: tabular-nums; }

.exit-load { display: flex; align-items: center; gap: 8px; }
.letter, .pin-number { display: grid; flex: none; place-items: center; width: 22px; height: 22px; color: white; font-size: 12px; font-weight: 700; }
.letter { border-radius: 5px; background: var(--exit); }
.bar { flex: 1; height: 10px; overflow: hidden; border-radius: 5px; background: var(--border); }
.bar div { height: 100%; background: var(--exit); transition: width 120ms; }
.count { min-width: 5.6em; text-align: end; font-variant-numeric: tabular-nums; }
.change { min-width: 2.4em; font-size: 12px; font-weight: 650; text-align: end; }
.over .bar div { background: var(--trouble); }
.over .count { color: var(--destructive); font-weight: 650; }

.trouble { display: grid; gap: 8px; margin: 0; padding: 0; }
.trouble li { display: flex; gap: 8px; break-inside: avoid; }
.trouble small { display: block; color: var(--muted-foreground); }
.pin-number { border-radius: 50%; background: var(--trouble); }
