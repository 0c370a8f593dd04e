header { display: flex; align-items: center; gap: 0.15rem }
h2 { flex: 1; margin: 0; font: 700 1.25rem var(--font-heading) }
.days { display: grid; grid-template-columns: repeat(7, minmax(0, 1fr)); gap: 3px; margin-top: 0.6rem }
.days > small { text-align: center; font-size: 0.75rem; color: var(--muted-foreground) }

.day {
  --fill: color-mix(in srgb, var(--muted) 55%, var(--card));
  position: relative;
  display: flex;
  flex-direction: column;
  align-items: center;
  justify-content: start;
  height: 3.3rem;
  padding: 0.15rem 0;
  overflow: hidden;
  border-radius: 8px;
  background: var(--fill);
}

b { width: 1.45rem; border-radius: 50%; font-size: 0.85rem; font-weight: 500; line-height: 1.45rem; text-align: center }
.events { display: flex; flex-wrap: wrap; justify-content: center; font-size: 0.8rem }
.events :global(.topic-icon) { width: auto; height: auto; background: none }

[aria-current] b { color: var(--card); background: var(--foreground) }
.day[aria-pressed="true"] { outline: 2px solid var(--foreground); outline-offset: -1px }
.day:focus-visible { outline: 3px solid var(--primary) }

[data-marks~="busy"] { --fill: color-mix(in srgb, var(--busy) 30%, var(--card)) }
[data-marks~="away"] { --fill: color-mix(in srgb, var(--away) 30%, var(--card)) }
.day[data-marks~="book"] { box-shadow: inset 0 0 0 3px var(--refill) }

.day[data-marks~="flame"] {
  background: repeating-linear-gradient(135deg, color-mix(in srgb, var(--gas) 35%, var(--fill)) 0 2px, var(--fill) 2px 6px);
}

[data-marks~="gap"]::after { content: ""; position: absolute; inset: auto 0 0; height: 5px; background: var(--gap) }

.legend { display: flex; flex-wrap: wrap; gap: 0.3rem 1rem; margin: 0.75rem 0 0; padding: 0; font-size: 0.8rem; color: var(--muted-foreground) }
.legend li { display: flex; align-items: center; gap: 0.35rem; margin: 0 }
.legend .day { width: 1rem; height: 1rem; border-radius: 4px }
