ul, ol { margin: 0; padding: 0; color: var(--muted-foreground); font-size: 0.9em; list-style: none }
li { margin: 0 }

.key {
  display: grid;
  flex: none;
  grid-auto-flow: column;
  grid-template-rows: auto auto;
  gap: 4px 16px;
}

.key li { display: flex; align-items: center; gap: 6px }
.token { width: 18px; height: 18px; font-size: 10px }
.hand { background: var(--stuck) }
.silent { border: 1px dashed var(--muted-foreground); background: none; color: var(--stuck) }

/* The key goes below the news, unless there's room beside it for the longest line. */
.ticker { flex: 1 1 41em; min-width: 0; min-height: 4.2em; line-height: 1.4 }
.ticker li:first-child { color: var(--foreground) }
time { display: inline-block; width: 2.8em; font-variant-numeric: tabular-nums }

@media (width < 1200px) {
  .key { display: flex; flex: 100%; flex-wrap: wrap; gap: 4px 12px }
}
