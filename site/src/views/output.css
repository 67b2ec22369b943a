.output { display: grid; grid-template-columns: minmax(0, 1fr); gap: 0.75rem }

/* This lines the stage up with the grid, whose toolbar is as tall. */
.sides { height: 2rem }
.sides :global([role="tab"]) { height: 100%; min-height: 0; padding-block: 0 }

.stage {
  height: clamp(26rem, 100dvh - 13rem, 50rem);
  margin: 0;
  padding: 0;
  border-radius: 6px;
  overflow: hidden;
}

footer { display: flex; flex-wrap: wrap; gap: 0.5rem }

/* Its width doesn't depend on the card's, so nothing moves as that follows a stroke. */
.measures { display: flex; flex: 1 0 min(23rem, 100%); gap: 0.75rem; align-items: center }
.measures label { flex: none; margin: 0 }

select { flex: 1; width: 0; max-width: 14rem; text-overflow: ellipsis }

@media (width < 34rem) {
  .stage-preview { height: 24rem }
  .stage-template { height: auto }
  .measures { flex-basis: 100% }
  select { max-width: none }
  footer button { flex: 1 }
}
