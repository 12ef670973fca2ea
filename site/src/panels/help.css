.help { width: min(560px, 94vw) }
p { color: var(--muted-foreground) }
strong { color: var(--tone) }
