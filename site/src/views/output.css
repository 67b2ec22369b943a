.output { display: grid; grid-template-columns: minmax(0, 1fr); gap: 0.75rem }

/* This lines the stage up with the grid, whose toolbar is as tall. */
.sides { height: 2rem }
.sides :global([role="tab"]) { height: 100%; min-height: 0; padding-block: 0 }

.stage {
  height: clamp(26rem, 100dvh - 15rem, 50rem);
  margin: 0;
  padding: 0;
  border-radius: 6px;
  overflow: hidden;
}

footer, .measures, .exports { display: flex; flex-wrap: wrap; gap: 0.5rem }
footer { justify-content: space-between }
.measures { column-gap: 0.75rem; align-items: center }
.measures label { margin: 0 }

/* Its width doesn't depend on the card's, so nothing moves as that follows a stroke. */
select { width: 14rem; text-overflow: ellipsis }

@media (width < 34rem) {
  .stage-preview { height: 24rem }
  .stage-template { height: auto }
  .measures, .exports { flex-basis: 100% }
  select, footer button { flex: auto }
}
