.flame-card {
  display: grid;
  grid-template-columns: auto 1fr;
  align-items: center;
  gap: clamp(1rem, 3vw, 2rem);
  padding: clamp(1.1rem, 3vw, 2rem);
}

.flame-card > :global(svg) { height: clamp(6.5rem, 15vw, 12.5rem); width: auto }
.eyebrow, .detail, dt { color: var(--stove-soft) }
.headline { font-size: clamp(1.5rem, 3.6vw, 2.8rem) }
dl { display: flex; flex-wrap: wrap; gap: 0.6rem 1.75rem; margin: 1.25rem 0 0; padding-top: 1rem; border-top: 1px solid #ffffff26 }
dt { font-size: 0.8rem }
dd { margin: 0; font-weight: 600 }
