.toolbar { display: flex; gap: 0.5rem; align-items: center }
.mirror[aria-pressed="true"] { background: var(--primary); color: var(--primary-foreground) }
.history { display: flex; margin-inline-start: auto }

/* A phone has room for the icons alone, but a screen reader still needs the words. */
@media (width < 34rem), (width < 40rem) and (height < 32rem) {
  .words { position: absolute; width: 1px; overflow: hidden; clip-path: inset(50%) }
}

.paints { display: flex; flex-wrap: wrap; gap: 0.5rem 1.25rem }
.depths { flex: 9 1 19rem }
.details { flex: 5 1 auto; display: flex; gap: 0.75rem; --paint: #fffaf0; --on-paint: var(--ink) }
.inks { flex: 4 1 auto; min-width: 8.5rem }
.openings { flex: 1 0 auto }
.ink { width: 1.6rem; fill: currentColor }
.swatches { display: flex; gap: 4px }

.swatch {
  flex: 1;
  display: grid;
  place-items: center;
  min-width: 0;
  height: 2.5rem;
  border-radius: 6px;
  background: var(--paint);
  color: var(--on-paint);
  font-weight: 600;
  box-shadow: inset 0 0 0 1px light-dark(rgb(0 0 0 / 0.15), rgb(255 255 255 / 0.2));
  transition: translate 0.1s;

  &[aria-pressed="true"] {
    translate: 0 -2px;
    box-shadow: 0 0 0 2px var(--desk), 0 0 0 4px var(--foreground);
    z-index: 1;
  }
}

.caption {
  display: flex;
  justify-content: space-between;
  margin: 0.375rem 0 0;
  color: var(--muted-foreground);
  font-size: 0.8rem;
}
