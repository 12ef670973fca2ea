.repairs { display: flex; flex: 1; flex-direction: column; min-height: 0 }

ul {
  display: flex;
  flex: 1;
  flex-direction: column;
  gap: 6px;
  margin: 0;
  padding: 0 12px 12px;
  overflow-y: auto;
  list-style: none;
  outline: none;
}

.proposal {
  display: grid;
  grid-template: "token problem waited" "token remedy remedy" "token cost buttons" / auto 1fr auto;
  align-items: center;
  gap: 1px 10px;
  margin: 0;
  padding: 9px 10px;
  border: 1px solid var(--room-edge);
  border-radius: 10px;
  background: var(--room);
}

.proposal:is(:hover, :focus-within) { border-color: var(--ring) }
.token { grid-area: token; align-self: start }
h3 { grid-area: 1 / 2 / 2 / 4; margin: 0; padding-right: 4.2em; font-size: 1em }
h3.urgent { color: var(--broken) }
.waited { grid-area: waited; justify-self: end; font-variant-numeric: tabular-nums }
.remedy { grid-area: remedy; margin: 0 0 3px }
.cost { grid-area: cost }
.buttons { grid-area: buttons; display: flex; gap: 2px }
small, .unmendable, .calm { color: var(--muted-foreground) }

.unmendable { padding: 9px 12px; border: 1px dashed var(--broken); border-radius: 10px }
.calm { display: grid; justify-items: center; gap: 8px; margin: auto }
.calm :global(svg) { width: 32px; height: 32px; opacity: 0.5 }

@media (width < 900px) {
  .repairs { min-height: 150px }
}
