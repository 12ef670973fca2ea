.walls { fill: var(--room); stroke: var(--room-edge); transition: fill 0.4s, stroke 0.4s }
.room-number { fill: var(--muted-foreground); font-size: 13px; font-weight: 700 }
.caption { fill: var(--tone, var(--muted-foreground)); font-size: 13px; text-anchor: end }
.trouble { fill: var(--tone); font-size: 12px; font-weight: 700; text-anchor: middle }
.remark { fill: var(--muted-foreground); font-size: 12px; text-anchor: middle }
.track { fill: rgb(255 255 255 / 0.09) }
.bar { fill: var(--tone, var(--working)) }

:is(.is-broken, .is-stuck) .walls {
  fill: color-mix(in srgb, var(--tone) 14%, var(--room));
  stroke: var(--tone);
}

:is(.is-broken, .is-stuck) .caption { font-weight: 700 }
.is-finished .walls { fill: color-mix(in srgb, var(--tone) 9%, var(--room)) }
:is(.is-closed, .is-empty) .walls { fill: transparent; stroke-dasharray: 4 4 }

.piece {
  fill: var(--part);
  fill-opacity: 0.62;
  stroke: var(--room);
  stroke-width: 1.4;
  stroke-linejoin: round;
  transition: fill 0.5s, fill-opacity 0.5s, translate 0.5s;
}

/* The pieces of a broken room drift apart, and snap back when it's mended. */
.is-broken .piece { translate: -2px -2px }
.piece.silent { fill-opacity: 0.16 }
.piece.missing { fill-opacity: 0; stroke: var(--tone, var(--room-edge)); stroke-dasharray: 3 2.5 }
.is-finished .piece { fill: var(--finished); fill-opacity: 0.3 }

.tick {
  fill: none;
  stroke: var(--finished);
  stroke-width: 4.5;
  stroke-linecap: round;
  stroke-linejoin: round;
}

.assistant rect { fill: white; stroke: var(--room); stroke-width: 2 }
.assistant text { fill: #10131f; font-size: 11.5px; font-weight: 700; text-anchor: middle }
