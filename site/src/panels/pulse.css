.pulse { display: flex; flex-wrap: wrap; gap: 8px 20px; padding: 0 3px }
dl { display: flex; gap: 18px; margin: 0 }
.figure { min-width: 5.2em; padding-left: 9px; border-left: 3px solid var(--tone) }
dt { color: var(--muted-foreground); font-size: 0.9em; font-weight: normal; white-space: nowrap }

dd {
  margin: 0;
  font-size: 1.9em;
  font-weight: 700;
  font-variant-numeric: tabular-nums;
  line-height: 1.1;
}

.chart { flex: 120px; min-width: 0; height: 52px; border-radius: 6px; background: var(--room) }
.band { fill: var(--tone) }
.band.is-working { fill: #3c4a75 }
.band.is-offline { fill: #262c42 }
.chart path { stroke: rgb(255 255 255 / 0.15); vector-effect: non-scaling-stroke }
.chart .now { stroke: white; stroke-width: 2 }

@media (width < 640px) {
  .pulse { flex-flow: column }
  dl { justify-content: space-between; gap: 0 }
  .figure { min-width: 0; padding-left: 5px }
  dt { font-size: 0.8em }
  dd { font-size: 1.6em }
  .chart { flex: none; width: 100%; height: 28px }
}
