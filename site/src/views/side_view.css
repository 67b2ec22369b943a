.side-view { display: grid; grid-template-columns: 7rem minmax(0, 1fr); gap: 1rem; margin: 0 }
figcaption { display: grid; gap: 0.375rem; align-content: center; margin: 0; text-align: start }
h2 { margin: 0; font: 600 0.95rem/1.4 var(--font-sans); color: var(--foreground) }
p { display: flex; flex-wrap: wrap; gap: 0 1rem; margin: 0; font-size: 0.85rem }

.upright { --tone: #e0b45c }
.level { --tone: #6fb4dd }
.waste { --tone: #bdbdbd }
.underside { --tone: var(--overhang) }

.folded { width: 100%; background: var(--night); border-radius: 6px; fill: none }
.card { stroke: rgb(255 255 255 / 0.3); stroke-width: 0.3; stroke-dasharray: 0.6 0.6 }
.stretch { stroke: var(--tone); stroke-width: 0.6; stroke-linecap: round }

/* Round ends would fill most of an opening's gap. The level paper still rounds the corners. */
.stretch.upright { stroke-linecap: butt }

.unfolded { width: 100%; height: 0.875rem; overflow: visible }
.unfolded rect { fill: var(--tone, none) }
.sheet-edge { stroke: var(--foreground); stroke-width: 1.5; vector-effect: non-scaling-stroke }

.amount::before {
  content: "";
  display: inline-block;
  width: 0.6rem;
  height: 0.6rem;
  margin-inline-end: 0.375rem;
  border-radius: 2px;
  background: var(--tone);
}
