.arrow { fill: none; stroke: white; stroke-width: 2.2; pointer-events: none }
.arrow path { stroke-dasharray: 5 5; stroke-linecap: round }
.arrow .to { fill: white }

@media (prefers-reduced-motion: no-preference) {
  .arrow path { animation: march 0.5s linear infinite }
}

@keyframes march {
  to { stroke-dashoffset: -10 }
}
