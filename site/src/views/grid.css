.grid {
  display: block;
  width: 100%;
  background: var(--night);
  border-radius: 6px;
  cursor: crosshair;
  touch-action: none;
  user-select: none;

  &:focus:not(:focus-visible) { outline: none }
}

path { fill: none; stroke-linecap: square; vector-effect: non-scaling-stroke }

.patch { fill: var(--paint) }
.drop-shadow { fill: rgb(8 11 26 / 0.35) }
.patch-edge { stroke: rgb(12 18 38 / 0.7) }
.grid-lines { stroke: rgb(120 135 180 / 0.2) }
.ink { fill: var(--ink) }
.mirror-line { stroke: rgb(255 255 255 / 0.55); stroke-dasharray: 3 7 }
.cursor { stroke: #fff; stroke-width: 2; filter: drop-shadow(0 0 0.06px #000) }
.twin { opacity: 0.5 }

text { fill: var(--on-paint); font-size: 0.55px; font-weight: 600; text-anchor: middle }

.overhang { fill: url(#overhang-hatch) }
.overhang-hatch { fill: var(--overhang) }
.overhang-edge { stroke: var(--overhang); stroke-width: 2 }
.thin { fill: url(#thin-hatch) }
.thin-hatch { fill: var(--thin) }
.thin-edge { stroke: var(--thin); stroke-width: 2 }
