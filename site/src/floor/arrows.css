.arrow {
  fill: none;
  stroke: white;
  stroke-width: 1.3;
  opacity: 0.3;
  pointer-events: none;
  transition: opacity 0.2s;
}

.arrow path { stroke-dasharray: 5 5; stroke-linecap: round }
.arrow .to { fill: white }
.leading { stroke-width: 2.2; opacity: 1 }

@media (prefers-reduced-motion: no-preference) {
  .leading path { animation: march 0.5s linear infinite }
}

@keyframes march {
  to { stroke-dashoffset: -10 }
}
