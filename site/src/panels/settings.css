.settings { display: grid; gap: 6px; outline: none }
header { display: flex; align-items: center; justify-content: space-between }
h3 { margin: 0; font-size: 1em }

.fields { display: grid; grid-template-columns: 1fr 1fr; gap: 8px 12px; outline: none }
.field { display: grid; align-content: start; gap: 3px; min-width: 0 }
label { gap: 2px; color: var(--muted-foreground); font-weight: normal }
input { width: 100%; min-width: 0; color: var(--foreground) }
input[aria-invalid="true"] { border-color: var(--broken) }
.problem { color: var(--broken); line-height: 1.3; overflow-wrap: anywhere }

.part { display: flex; align-items: center; gap: 4px }
.part input { padding-inline: 6px }
.part button { flex: none }
.token { width: 20px; height: 20px; font-size: 11px }

@media (width < 380px) {
  .fields:has(.part) { grid-template-columns: 1fr }
}
