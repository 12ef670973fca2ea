.top {
  grid-area: top;
  display: flex;
  flex-wrap: wrap;
  align-items: center;
  gap: 8px 12px;
  min-height: 56px;
  padding: 8px 16px;
  border-bottom: 1px solid var(--border);
}

h1 { display: flex; align-items: center; gap: 8px; margin: 0 auto 0 0; font-size: 1.1rem }
h1 :global(svg) { color: var(--primary-text) }
h1 em { display: inline-block; rotate: 3deg; translate: 0 2px; color: var(--broken); font-style: normal }

.clock { margin: 0 4px; color: var(--muted-foreground); font-variant-numeric: tabular-nums }
.clock strong { color: var(--foreground); font-size: 1.5rem }
.pause { min-width: 6.8em }
input { flex: 0 1 240px; width: auto }
