@import "stet/look";

@palette { color: #2f4f8f; gray: warm }

:root {
  --font-heading: "Iowan Old Style", "Palatino Linotype", Palatino, Georgia, serif;
  --desk: light-dark(#f6f2ea, #15161b);
  --night: #19203a;
  --ink: #0c1226;
  --overhang: #ff4a5c;
  --unheld: #b266ff;
  --thin: #ffb627;
}

html, body { background: var(--desk) }

/* A warning can make the page scroll, and the grid mustn't shift under a stroke when it does. */
html { scrollbar-gutter: stable }

/* Nearer is lighter, so the depths can be told apart without their hues. */
.depth-0 { --paint: var(--night); --on-paint: #fff }
.depth-1 { --paint: #3b4c86; --on-paint: #fff }
.depth-2 { --paint: #3e66a6; --on-paint: #fff }
.depth-3 { --paint: #4a8ac0; --on-paint: #0c1226 }
.depth-4 { --paint: #55a7c6; --on-paint: #0c1226 }
.depth-5 { --paint: #6fc1c5; --on-paint: #0c1226 }
.depth-6 { --paint: #98d7c3; --on-paint: #0c1226 }
.depth-7 { --paint: #c6e8c6; --on-paint: #0c1226 }
.depth-8 { --paint: #f4f4d6; --on-paint: #0c1226 }

.page { max-width: 96rem; margin: 0 auto; padding: 1rem clamp(0.75rem, 2.5vw, 2rem) 2rem }

main {
  display: grid;
  grid-template-columns: minmax(0, 1fr);
  gap: 1rem 2rem;
  align-content: start;
  align-items: start;

  @media (width >= 60rem) {
    grid-template: auto 1fr / minmax(0, 11fr) minmax(0, 10fr);

    > .output { grid-row: span 2 }
  }
}

.easel { display: grid; gap: 0.75rem }

/* On a phone that's held sideways, the grid leaves room for the palette under it, and the page has
   margins to scroll by. svh doesn't change as the address bar slides away. */
@media (orientation: landscape) and (height < 32rem) and ((width < 60rem) or (pointer: coarse)) {
  .page { padding-inline: 3.25rem }
  .easel { grid-template-columns: minmax(0, 1fr) }
  .easel > .grid { max-width: calc((100svh - 6.5rem) * 31 / 17); margin-inline: auto }

  /* The palette has to stay on one line, even where its captions can't. */
  .easel > .paints { flex-wrap: nowrap; column-gap: 0.75rem }
  .paints > .depths { min-width: 0 }
}

/* On the right, they'd cover the buttons for printing. */
.toasts { --toasts-inset: auto auto 1rem 1rem }

@page { size: portrait; margin: 8mm }

@media print {
  html, body { background: none; scrollbar-gutter: auto }

  /* Stet pads the body to make room for its notices, which aren't printed. */
  body, .page { padding: 0 !important }
  .page > :not(.printout) { display: none !important }
}
