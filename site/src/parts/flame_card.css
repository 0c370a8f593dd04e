.flame-card {
  display: grid;
  grid-template-columns: auto minmax(0, 1fr);
  align-items: center;
  align-content: center;
  gap: 1rem clamp(1rem, 3vw, 2rem);
  padding: clamp(1.1rem, 3vw, 2rem);
}

.flame-card > :global(svg) { height: clamp(5.5rem, 15vw, 12.5rem); width: auto }
.eyebrow, .detail, dt { color: var(--stove-soft) }
.headline { font-size: clamp(1.5rem, 3.6vw, 2.8rem) }
.detail { margin: 0 }

dl {
  display: flex;
  grid-column: 1 / -1;
  flex-wrap: wrap;
  justify-content: space-between;
  gap: 0.6rem 0.75rem;
  margin: 0;
  padding-top: 1rem;
  border-top: 1px solid #ffffff26;
}

dt { font-size: 0.8rem }
dd { margin: 0; font-weight: 600 }

@media (min-width: 40rem) {
  .flame-card:has(dl) > :global(svg) { grid-row: span 2 }
  .flame-card:has(dl) > div { align-self: end }
  dl { grid-column: 2; align-self: start }
}
