.mat, .withheld {
  height: 100%;
  background: #27304f;
  color: #e6e9f5;
  color-scheme: dark;
}

.mat { display: grid; grid-template-columns: minmax(0, 1fr) 11rem }
.frame { position: relative; min-height: 0 }
.sheet { display: block; width: 100%; height: 100% }
.paper { fill: #fffdf8 }
.walls { fill: #f6ead2 }
.ledges { fill: #dfe8f3 }
.thin { fill: var(--thin); opacity: 0.8 }

.key {
  padding: 1rem 0.875rem 1rem 0.375rem;
  font-size: 0.8rem;
  overflow-y: auto;

  ul { display: grid; gap: 0.5rem; margin: 0 0 1.25rem; padding: 0; list-style: none }
  ul li { display: flex; gap: 0.5rem; align-items: center; margin: 0 }
  svg { flex: none; width: 2.5rem; background: #fffdf8; border-radius: 2px }
  ol { display: grid; gap: 0.5rem; margin: 0; padding-inline-start: 1.1rem; color: #c3c9e2 }
  ol li { margin: 0 }
}

@media (width < 34rem) {
  .mat { grid-template: auto auto / minmax(0, 1fr) }
  .frame { aspect-ratio: 39 / 52 }
  .key { padding: 0.5rem 1rem 1rem }
  .key ul { grid-template-columns: 1fr 1fr }
}

.withheld {
  display: grid;
  gap: 0.75rem;
  place-content: center;
  justify-items: center;
  padding: 2rem;
  text-align: center;

  > :global(svg) { font-size: 2.5rem; color: var(--overhang) }
  h2, p { margin: 0; max-width: 19rem; color: inherit }
}

.printout { display: none }

@media print {
  .printout { display: block; color: #000 }
  .printout svg { display: block; margin: 0 auto; max-width: none; font-family: sans-serif }
}
