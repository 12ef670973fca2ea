.debrief { display: flex; flex: 1; flex-direction: column; min-height: 0 }
.report { flex: 1; padding: 16px; overflow-y: auto }

footer {
  display: grid;
  grid-template-columns: 1fr 1fr;
  gap: 6px;
  padding: 8px 16px;
  border-top: 1px solid var(--border);
}

footer button { padding-inline: 8px }

@media (560px <= width < 900px) {
  footer { grid-template-columns: repeat(4, 1fr) }
}

h2 { margin: 0 0 6px; color: var(--tone); font-size: 1.45rem; line-height: 1.2; outline: none }
h3 { margin: 18px 0 8px; font-size: 1em }
p, small, dt { margin: 0; color: var(--muted-foreground) }
ul { display: grid; gap: 8px; margin: 0; padding: 0; list-style: none }
li { margin: 0 }

.comparison li { display: flex; flex-wrap: wrap; align-items: baseline; gap: 3px 8px }
.comparison small { margin-left: auto }
.stack-bar { display: flex; width: 100%; height: 9px; overflow: hidden; border-radius: 5px }
.stack-bar span { background: var(--tone) }
.differences { margin-top: 6px }

.effort { display: flex; flex-wrap: wrap; gap: 6px 8px; justify-content: space-between; margin: 18px 0 0 }
dt { font-size: 0.9em; font-weight: normal }
dd { margin: 0; font-size: 1.3em; font-weight: 700 }

.stranded li { padding-left: 10px; border-left: 3px solid var(--broken) }
