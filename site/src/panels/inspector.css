.inspector { width: min(430px, 94vw) }
.summary { color: var(--muted-foreground) }
.summary:is(.is-broken, .is-stuck, .is-finished) { color: var(--tone) }
small, .away { color: var(--muted-foreground) }

ul { display: grid; gap: 8px; padding: 0; list-style: none; outline: none }
.member { display: flex; align-items: center; gap: 10px; margin: 0 }
.member div { display: grid; flex: 1; line-height: 1.3 }
.price { margin-left: auto; padding-left: 16px }
footer { align-items: center }

.break-up {
  display: grid;
  justify-items: start;
  gap: 8px;
  padding-top: 12px;
  border-top: 1px solid var(--border);
}

.break-up :is(h3, ul, li) { margin: 0 }
.break-up h3 { font-size: 1em }
.break-up ul { gap: 2px }
