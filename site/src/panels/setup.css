.setup {
  display: flex;
  flex: 1;
  flex-direction: column;
  gap: 12px;
  padding: 14px 18px 0;
  overflow-y: auto;
  scroll-padding-bottom: 130px;
}

h2 { margin: 0; font-size: 1.45rem; line-height: 1.2 }
h2 span { display: block }
p { margin: 0; color: var(--muted-foreground) }
fieldset { display: grid; gap: 6px; margin: 0; padding: 0; border: 0 }

.scenario {
  display: flex;
  gap: 10px;
  padding: 5px 10px;
  border: 1px solid var(--border);
  border-radius: var(--radius);
  cursor: pointer;
}

.scenario:has(:checked) { border-color: var(--ring); background: var(--selected) }
.scenario small { display: block; color: var(--muted-foreground); font-weight: normal }
.notice { padding: 8px 12px; border-radius: var(--radius); background: var(--selected) }

/* The button stays in view when the choices have to scroll. */
footer {
  position: sticky;
  bottom: 0;
  display: grid;
  flex: none;
  justify-content: stretch;
  gap: 6px;
  margin: auto -18px 0;
  padding: 8px 18px 12px;
  border-top: 1px solid var(--border);
  background: #131726;
}

.rooms { color: var(--foreground) }
.refused { color: var(--broken) }
footer button { min-height: 44px; font-size: 1.05rem }
