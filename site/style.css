@import "stet/look";

@palette { color: #c22f26; gray: warm }

:root {
  --radius: 10px;
  --font-size: 16px;
  --font-heading: Charter, "Iowan Old Style", "Noto Serif", Georgia, "Liberation Serif", serif;

  /* Each sort of day has one color, in every drawing. */
  --gas: light-dark(#2478cc, #5cb0f5);
  --busy: light-dark(#e8930c, #f2ae3d);
  --away: light-dark(#8a72c9, #a792e0);
  --refill: light-dark(#1d8557, #4cc48e);
  --gap: light-dark(#c22f26, #ff7a6e);

  --paper: light-dark(#faf5ec, #171412);
  --stove-soft: #c3cbe3;
}

body { background: var(--paper) }

/* A dark panel, against which a blue flame shows. */
.stove {
  color: #fff;
  background: radial-gradient(120% 110% at 12% 0%, #2c3f7d, #171c33 62%);
  border-radius: 18px;
}

.eyebrow {
  font: 600 0.78rem var(--font-sans);
  letter-spacing: 0.08em;
  text-transform: uppercase;
  color: var(--muted-foreground);
}

.headline { margin-block: 0.3rem; font: 700 2rem/1.1 var(--font-heading) }

.field-pair { display: grid; grid-template-columns: 1fr 1fr; gap: 0.4rem 0.75rem; align-items: end }
.field-pair > small { grid-column: 1 / -1 }

@media (max-width: 26rem) {
  .field-pair { grid-template-columns: 1fr }
}

.panel {
  padding: clamp(1.1rem, 2.5vw, 1.6rem);
  border: 1px solid var(--border);
  border-radius: 18px;
  background: var(--card);
}

main > section.panel { margin-block: 0 }

.tone-gas { --tone: var(--gas) }
.tone-busy { --tone: var(--busy) }
.tone-away { --tone: var(--away) }
.tone-refill { --tone: var(--refill) }
.tone-gap { --tone: var(--gap) }

.topic-icon {
  display: inline-grid;
  flex: none;
  place-items: center;
  width: 2.25em;
  height: 2.25em;
  border-radius: 50%;
  color: color-mix(in srgb, var(--tone) 80%, var(--foreground));
  background: color-mix(in srgb, var(--tone) 16%, transparent);
}

.panel > h2:not(.eyebrow) { margin: 0; font: 700 1.25rem var(--font-heading) }
