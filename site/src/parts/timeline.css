.timeline { --titles: 10.5rem; --rule: linear-gradient(90deg, var(--border) 1px, transparent 0) }
ul { margin: 0; padding: 0; list-style: none }
li { display: grid; grid-template-columns: var(--titles) 1fr; margin: 0 }
p { display: grid; min-width: 0; margin: 0; padding: 0.3rem 0.6rem 0.3rem 0; line-height: 1.25 }
b { overflow: hidden; font-size: 0.9rem; font-weight: 600; text-overflow: ellipsis; white-space: nowrap }
small { font-size: 0.8rem; color: var(--muted-foreground) }

.key { display: block; margin-top: 0.75rem }

.axis { display: flex; margin: 0.5rem 0 0 var(--titles); font-size: 0.75rem; color: var(--muted-foreground) }
.axis span { flex: 1; min-width: 0; padding: 0 0 0.3rem 0.3rem; background: var(--rule) }
.track { position: relative; background: var(--rule) 0 0 / calc(100% / var(--columns)) }

.track span { position: absolute; top: calc(50% - 0.55rem); height: 1.1rem; min-width: 4px; border-radius: 5px; background: var(--tone) }
.track .burning { border-radius: 5px 0 0 5px }

/* Stripes mark the days that are uncertain. */
:is(.sort-gas, .sort-refill, .sort-gap) .bar {
  background: repeating-linear-gradient(135deg, var(--tone) 0 2px, color-mix(in srgb, var(--tone) 28%, var(--card)) 2px 6px);
}

.track .burning + .bar { border-radius: 0 5px 5px 0 }
.track .likely { display: grid; place-content: center; background: none }
.likely::after { content: ""; width: 0.8rem; height: 0.8rem; border: 3px solid var(--tone); border-radius: 50%; background: var(--card); box-sizing: border-box }

.sort-gas { --tone: var(--gas) }
.sort-busy { --tone: var(--busy) }
.sort-away { --tone: var(--away) }
.sort-waiting { --tone: color-mix(in srgb, var(--muted-foreground) 45%, var(--card)) }
.sort-booking, .sort-refill { --tone: var(--refill) }
.sort-gap { --tone: var(--gap) }
.sort-gap b { color: var(--gap) }

@media (max-width: 40rem) {
  .timeline { --titles: 0rem }
  li { grid-template-columns: minmax(0, 1fr); background: var(--rule) 0 0 / calc(100% / var(--columns)) }
  p { display: flex; align-items: baseline; gap: 0.5rem; padding: 0.45rem 0 0 0.3rem }
  small { flex: none }
  .track { height: 1.6rem; background: none }
}
