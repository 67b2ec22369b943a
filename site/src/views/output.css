.output { display: grid; grid-template-columns: minmax(0, 1fr); gap: 0.75rem }

.stage {
  height: clamp(26rem, 100dvh - 13.5rem, 50rem);
  margin: 0;
  padding: 0;
  border-radius: 6px;
  overflow: hidden;
}

footer { display: flex; flex-wrap: wrap; gap: 0.5rem }
select { width: auto; margin-inline-end: auto }

@media (width < 34rem) {
  .stage-preview { height: 24rem }
  .stage-template { height: auto }
  select { width: 100% }
  footer button { flex: 1 }
}
