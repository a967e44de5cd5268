.top-bar { display: flex; flex-wrap: wrap; align-items: center; gap: 4px min(24px, 3vw); min-height: var(--bar-height); padding: 4px 16px; border-bottom: 1px solid var(--border); background: var(--card); }
h1 { display: flex; align-items: center; gap: 8px; margin: 0; color: var(--primary-text); font-size: 17px; }
.screens { margin: 0; border: 0; box-shadow: none; }
.menus { display: flex; margin-inline-start: auto; }
.screen { margin: 0; padding: 0; }

@media print {
  .top-bar { display: none; }
}
