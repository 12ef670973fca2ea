.frame { flex: 1; min-height: 0 }
.floor { display: block; width: 100%; height: 100%; margin-inline: auto; user-select: none }
.scrolls { overflow-y: auto; scrollbar-width: thin }
.scrolls .floor { height: auto }

.door { outline: none; cursor: pointer }
.door.barred { opacity: 0.3 }
.door:hover :global(.walls) { stroke-width: 2.5 }
.door:focus-visible :global(.walls) { stroke: white; stroke-width: 2.5 }

.tray .walls { fill: rgb(255 255 255 / 0.02); stroke: var(--room-edge) }
.tray text { fill: var(--muted-foreground); font-size: 12px; font-weight: 700 }

.student { transition: translate 0.8s cubic-bezier(0.5, 0, 0.2, 1), opacity 0.8s }
.student text { fill: #10131f; font-size: 11.5px; font-weight: 700; text-anchor: middle }
.head { fill: var(--part); stroke: var(--room); stroke-width: 1.2 }
.student.silent .head { fill: var(--room); stroke: var(--part); stroke-dasharray: 2 2 }
.student.silent text:not(.question) { fill: var(--stuck) }
.student .question { font-size: 9.5px }
.student.catching-up .head { stroke: var(--catching-up); stroke-width: 2.5 }
.student.done { opacity: 0.6 }
.student.offline { opacity: 0.35 }
.student.movable { cursor: grab }
.student.lifted { opacity: 0.25; transition: none }
.student.carried { transition: none; pointer-events: none }
.student.carried > * { scale: 1.5 }
.hand, .question, .ripple { pointer-events: none }
.hand { fill: var(--stuck); stroke: var(--room) }

.ripple {
  fill: none;
  stroke: var(--stuck);
  stroke-width: 2;
  animation: ripple 1.6s ease-out infinite;
}

@keyframes ripple {
  to { scale: 2; opacity: 0 }
}

@media (prefers-reduced-motion: reduce) {
  .student { transition: none }
  .ripple { animation: none }
}

@media (width < 900px) {
  .frame { flex: none; overflow-y: visible }
}
