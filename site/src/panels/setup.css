.setup { display: flex; flex-direction: column; gap: 14px; padding: 18px; overflow-y: auto }
h2 { margin: 0; font-size: 1.45rem; line-height: 1.2 }
p { margin: 0; color: var(--muted-foreground) }
fieldset { display: grid; gap: 6px; margin: 0; padding: 0; border: 0 }

.scenario {
  display: flex;
  gap: 10px;
  padding: 8px 12px;
  border: 1px solid var(--border);
  border-radius: var(--radius);
  cursor: pointer;
}

.scenario:has(:checked) { border-color: var(--ring); background: var(--selected) }
.scenario small { display: block; color: var(--muted-foreground); font-weight: normal }
button { flex: none; align-self: stretch; min-height: 44px; font-size: 1.05rem }

/* The button stays in view when the choices have to scroll. */
button { position: sticky; bottom: 0 }
