.checks { display: grid; gap: 0.5rem }

.check {
  display: grid;
  grid-template-columns: auto 1fr;
  gap: 0.625rem;
  padding: 0.625rem 0.875rem;
  border-radius: 6px;
  background: color-mix(in srgb, var(--tone) 11%, var(--card));

  > :global(svg) { color: var(--tone); font-size: 1.15rem; margin-top: 0.1rem }
  h2 { margin: 0; font: 600 0.95rem/1.4 var(--font-sans) }
  p { margin: 0; font-size: 0.85rem }
  .row { margin-top: 0.5rem }
  button { background: var(--card); box-shadow: inset 0 0 0 1px var(--tone) }
}

.good { --tone: light-dark(#22794c, #5cc58e) }
.overhang { --tone: light-dark(#cf2b3d, #ff6b78) }
.unheld { --tone: light-dark(#7b35c9, #c79bff) }
.thin {
  --tone: light-dark(#ad6a00, #ffb627);
  background: color-mix(in srgb, var(--thin) 20%, var(--card));
}
