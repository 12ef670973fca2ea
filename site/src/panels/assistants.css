.assistants { border-top: 1px solid var(--border) }
small, .calm { color: var(--muted-foreground); font-variant-numeric: tabular-nums }
h2 small { margin-left: 4px; font-size: 0.8em; font-weight: normal }
ul, ol { margin: 0; padding: 0 12px; list-style: none; outline: none }
li { margin: 0 }

.staff { display: grid; grid-template-columns: repeat(3, 1fr); gap: 6px }

.staff li {
  display: grid;
  padding: 4px 8px;
  border: 1px solid var(--room-edge);
  border-radius: 8px;
  white-space: nowrap;
}

.staff .busy { border-color: transparent; background: #dfe5f7; color: #10131f }
.staff .busy small { color: inherit }

/* The height is fixed, so that the buttons above stay put as rooms come and go. */
ol { height: 118px; padding-block: 8px; overflow-y: auto }
ol li { min-height: 34px }
ol:focus-visible { outline: 2px solid var(--ring); outline-offset: -2px }
.stuck-room { display: flex; align-items: center; gap: 8px; padding-left: 4px; white-space: nowrap }
.stuck-room strong { min-width: 4.3em; color: var(--stuck) }
.calm { display: grid; place-items: center; margin-top: 34px }

/* A long reason wraps. Two lines fit in a row, and more make it taller. */
.hold-up {
  flex: 1;
  width: 0;
  padding-block: 2px;
  line-height: 1.07;
  white-space: normal;
  overflow-wrap: anywhere;
}

/* Where height is scarce, the list gives way to the assistants, if there are any. */
@media (width < 900px), (height < 600px) {
  .assistants { padding-bottom: 8px }
  .staff li { white-space: normal }
  ol { display: none }
  .unstaffed ol { display: block; height: 76px; padding-block: 0 }
  .calm { margin-top: 0 }
}
