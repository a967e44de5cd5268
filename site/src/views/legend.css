.legend { display: flex; flex-wrap: wrap; justify-content: center; gap: 4px 18px; margin: 0; padding: 6px 16px; color: var(--muted-foreground); font-size: 12px; }
.legend li { display: flex; align-items: center; gap: 6px; }
i { width: 13px; height: 13px; border: 1px solid var(--input); }
.bands { width: 30px; background: linear-gradient(90deg, #0e8a5f90 33%, #0e8a5f60 0 66%, #0e8a5f30 0); }
.aisle { width: 20px; border: 1.5px dashed var(--zone); }
.stippled { border-color: var(--zone); background: radial-gradient(var(--zone) 1px, transparent 1.3px) center / 5.5px 5.5px; }
.approach { border: 2px solid #0e8a5f; }
.hatched { background: repeating-linear-gradient(135deg, var(--muted-foreground) 0 1px, transparent 0 4px); }
.dotted { width: 20px; height: 0; border: 0; border-top: 3px dotted var(--ink); }
.red { background: color-mix(in srgb, var(--trouble) 55%, transparent); }
