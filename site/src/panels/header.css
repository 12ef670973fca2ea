.top {
  grid-area: top;
  display: flex;
  flex-wrap: wrap;
  align-items: center;
  gap: 8px 12px;
  min-height: 56px;
  padding: 8px 16px;
  border-bottom: 1px solid var(--border);
}

h1 { display: flex; align-items: center; gap: 8px; margin: 0 auto 0 0; font-size: 1.1rem }
h1 :global(svg) { color: var(--primary-text) }

h1 em {
  display: inline-block;
  rotate: 3deg;
  translate: 0 2px;
  color: var(--broken);
  font-style: normal;
}

.clock { margin: 0 4px; color: var(--muted-foreground); font-variant-numeric: tabular-nums }
.clock strong { color: var(--foreground); font-size: 1.5rem }
.pause { min-width: 6.8em }
input { flex: 0 1 240px; width: auto }

/* The title gives way to the controls, once there are any. */
@media (width < 900px) {
  .top { gap: 6px; padding: 6px 8px }
  h1 { font-size: 1rem }
  .top:has(.pause) h1, .top:not(:has(.pause)) .clock { display: none }
  .clock { margin-right: auto }
}

@media (width < 640px) {
  .clock span, .label { display: none }
  .clock strong { font-size: 1.2rem }
  .pause { min-width: 0 }
  button { padding-inline: 9px }
  input { flex: 1 1 100px }
}
