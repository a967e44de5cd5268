.toolbar { display: flex; flex-wrap: wrap; align-items: center; gap: 8px; padding: 10px 16px 0; }
select { width: auto; }
.history { display: flex; margin-inline-start: auto; }
