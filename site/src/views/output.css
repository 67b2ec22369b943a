.output { display: grid; grid-template-columns: minmax(0, 1fr); gap: 0.75rem }

/* This lines the stage up with the grid, whose toolbar is as tall. */
.sides { height: 2rem }
.sides :global([role="tab"]) { height: 100%; min-height: 0; padding-block: 0 }

.stage {
  height: clamp(26rem, 100dvh - 13rem, 50rem);
  margin: 0;
  padding: 0;
  border-radius: 6px;
  overflow: hidden;
}

footer { display: flex; flex-wrap: wrap; gap: 0.5rem }

select {
  flex: 1 1 7rem;
  min-width: 0;
  max-width: 14rem;
  margin-inline-end: auto;
  text-overflow: ellipsis;
}

@media (width < 34rem) {
  .stage-preview { height: 24rem }
  .stage-template { height: auto }
  select { flex-basis: 100%; max-width: none }
  footer button { flex: 1 }
}
