.preview {
  position: relative;
  display: grid;
  grid-template-rows: minmax(0, 1fr) auto;
  height: 100%;
  background: radial-gradient(ellipse at 35% 25%, #3a4775, var(--night) 85%);
  color: #e6e9f5;
  color-scheme: dark;
}

.picture {
  width: 100%;
  height: 100%;
  cursor: grab;
  touch-action: pan-y;
  user-select: none;
  outline-offset: -3px;

  &:active { cursor: grabbing }
  &:focus:not(:focus-visible) { outline: none }
}

/* --relief is 1 when the card stands square, and falls to 0 as it flattens either way. */
.picture > g {
  --lit: color-mix(in srgb, var(--tint) calc(var(--relief) * 100%), #fbf5e7);
  --shaded: color-mix(in srgb, #6a6486 calc(var(--relief) * 42%), var(--lit));
}

.level { --tint: #fffdf8 }
.upright { --tint: #f6ead2 }
.back { --tint: #e6d8bd }
.outside .upright { --lit: #e6d8bd }
.outside .upright :is(.ink, .shadow) { display: none }

/* A ledge is painted in slices. If they were smoothed, what's behind would show between them. */
.paper, .shadow, .thin, .unheld, .overhang { shape-rendering: crispEdges }

.paper { fill: var(--lit) }
.shadow { fill: var(--shaded) }
.ink { fill: #323d66 }
.thin { fill: var(--thin) }
.unheld { fill: var(--unheld) }
.overhang { fill: var(--overhang) }

/* It's wide enough to cover the paper's jagged edge, however that's turned. */
.edges {
  fill: none;
  stroke: #a3967f;
  stroke-width: 1.2px;
  stroke-linecap: round;
  vector-effect: non-scaling-stroke;
}

.notes {
  position: absolute;
  inset: 0.625rem 0.875rem auto;
  font-size: 0.8rem;
  color: #c3c9e2;
  pointer-events: none;
}

.note { margin: 0 }
.warning-note { color: #ffb9c0 }

.hinge {
  display: flex;
  gap: 0.75rem;
  align-items: center;
  padding: 0 0.875rem 0.75rem;

  button { min-width: 6.25rem; background: rgb(255 255 255 / 0.14); color: #fff }
  button:hover { background: rgb(255 255 255 / 0.24) }
  input { flex: 1; min-width: 0 }
}

.angle { width: 2.5rem; text-align: end; font-variant-numeric: tabular-nums }
