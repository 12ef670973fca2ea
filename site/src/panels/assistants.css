.assistants { border-top: 1px solid var(--border) }
small, .calm { color: var(--muted-foreground); font-variant-numeric: tabular-nums }
h2 small { margin-left: 4px; font-size: 0.8em; font-weight: normal }
ul, ol { margin: 0; padding: 0 12px; list-style: none; outline: none }
li { margin: 0 }

.staff { display: grid; grid-template-columns: repeat(3, 1fr); gap: 6px }

.staff li {
  display: grid;
  padding: 4px 8px;
  border: 1px solid var(--room-edge);
  border-radius: 8px;
  white-space: nowrap;
}

.staff .busy { border-color: transparent; background: #dfe5f7; color: #10131f }
.staff .busy small { color: inherit }

/* The height is fixed, so that the buttons above stay put as rooms come and go. */
ol { display: grid; grid-auto-rows: 34px; height: 118px; padding-block: 8px; overflow-y: auto }
ol:focus-visible { outline: 2px solid var(--ring); outline-offset: -2px }
.stuck-room { display: flex; align-items: center; gap: 8px; padding-left: 4px; white-space: nowrap }
.stuck-room strong { min-width: 4.3em; color: var(--stuck) }
.hold-up { flex: 1; width: 0; overflow: hidden; text-overflow: ellipsis }
.calm { grid-row: 2; align-self: center; text-align: center }

/* Where height is scarce, the list gives way to the assistants, if there are any. */
@media (width < 900px), (height < 600px) {
  .assistants { padding-bottom: 8px }
  .staff li { white-space: normal }
  ol { display: none }
  .unstaffed ol { display: grid; height: 76px; padding-block: 0 }
  .calm { grid-row: 1 }
}
