.booking-card { display: flex; flex-direction: column; justify-content: center }
.headline { font-size: clamp(1.5rem, 3vw, 2.3rem) }
.date { display: flex; flex-wrap: wrap; align-items: center; justify-content: space-between; column-gap: 0.75rem }
.detail { margin: 0 }
.urgent { color: var(--gap) }

.reasons {
  display: grid;
  gap: 0.45rem;
  margin: 0.9rem 0 0;
  padding: 0.9rem 0 0;
  border-top: 1px solid var(--border);
  font-size: 0.9rem;
  color: var(--muted-foreground);
}

.reasons li { display: flex; gap: 0.6rem; margin: 0 }
.reasons :global(svg) { flex: none; margin-top: 0.15em }
