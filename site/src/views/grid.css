.grid {
  display: block;
  width: 100%;
  background: var(--night);
  border-radius: 6px;
  cursor: crosshair;
  touch-action: none;
  user-select: none;

  &:focus:not(:focus-visible) { outline: none }
}

path { fill: none; stroke-linecap: square; vector-effect: non-scaling-stroke }

.patch { fill: var(--paint) }
.drop-shadow { fill: rgb(8 11 26 / 0.35) }
.patch-edge { stroke: rgb(12 18 38 / 0.7) }
.grid-lines { stroke: rgb(120 135 180 / 0.2) }
.ink { fill: var(--ink) }
.mirror-line { stroke: rgb(255 255 255 / 0.55); stroke-dasharray: 3 7 }
.cursor { stroke: #fff; stroke-width: 2; filter: drop-shadow(0 0 0.06px #000) }
.twin { opacity: 0.5 }

/* The stroke keeps a number clear of an opening's cross. */
text {
  fill: var(--on-paint);
  stroke: var(--paint);
  stroke-width: 0.22;
  stroke-linejoin: round;
  paint-order: stroke;
  font-size: 0.55px;
  font-weight: 600;
  text-anchor: middle;
}

/* White lines with dark rims show up on every depth. */
.opening { fill: url(#opening-cross) }
.cross { stroke: #fff; stroke-width: 0.04; vector-effect: none }
.cross-rim { stroke: var(--ink); stroke-width: 0.12; vector-effect: none }
.opening-edge { stroke: #fff }
.opening-rim { stroke: var(--ink); stroke-width: 3 }

.overhang { fill: url(#overhang-hatch) }
.overhang-hatch { fill: var(--overhang) }
.overhang-edge { stroke: var(--overhang); stroke-width: 2 }
.unheld { fill: url(#unheld-dots) }
.unheld-dots { fill: var(--unheld); stroke: var(--ink); stroke-width: 0.03 }
.unheld-edge { stroke: var(--unheld); stroke-width: 2 }
.thin { fill: url(#thin-hatch) }
.thin-hatch { fill: var(--thin) }
.thin-edge { stroke: var(--thin); stroke-width: 2 }
