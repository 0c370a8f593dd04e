.welcome {
  display: grid;
  grid-template-columns: repeat(auto-fit, minmax(min(22rem, 100%), 1fr));
  align-items: center;
  align-content: center;
  gap: 2rem 3.5rem;
  max-width: 68rem;
  min-height: 100dvh;
  margin-inline: auto;
  padding: clamp(1rem, 3vw, 2rem);
}

.pitch { display: grid; gap: 1.1rem; justify-items: start; padding: clamp(1.5rem, 4vw, 2.75rem) }
.pitch > :global(svg) { height: clamp(7rem, 20vw, 14rem); width: auto }
.pitch > * { margin: 0 }
h1 { font-size: clamp(2rem, 4vw, 2.9rem); line-height: 1.08 }
.pitch p { font-size: 1.08rem; color: var(--stove-soft) }
.pitch small { color: var(--stove-soft) }
h2 { font: 700 1.75rem var(--font-heading) }
.pitch button { border: 0; color: #171c33; background: #fff; font-weight: 600 }
