.inspector { padding: 10px 12px; border: 1px solid var(--primary); border-radius: var(--radius); }
.heading { display: flex; align-items: center; gap: 6px; }
h2 { flex: 1; }
small { color: var(--muted-foreground); font-weight: 400; }
form { display: grid; grid-template-columns: minmax(0, 3fr) minmax(0, 2fr) auto; gap: 8px; }
form label { font-weight: 400; }
form button { align-self: end; }
