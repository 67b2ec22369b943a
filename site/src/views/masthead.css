.masthead {
  display: flex;
  flex-wrap: wrap;
  gap: 0.5rem 1rem;
  align-items: center;
  justify-content: space-between;
  margin-bottom: 1rem;

  h1 { font-size: 1.75rem; font-weight: 600; margin: 0 }
  p { margin: 0; color: var(--muted-foreground) }
}

.thumbnail {
  width: 5.5rem;
  height: 3rem;
  margin-block: 0.25rem;
  background: var(--night);
  border-radius: 4px;
  shape-rendering: crispEdges;

  path { fill: var(--paint) }
}
