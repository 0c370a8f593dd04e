.figures, .charts { display: grid; grid-template-columns: minmax(0, 1fr); gap: 1rem }
.figures dd { margin-inline: 0 }
.muted { margin-block: 0.2rem 0; font-size: 0.9rem }

ul { display: grid; grid-template-columns: auto 1fr auto; gap: 0.9rem 0.75rem; margin: 1.25rem 0 0; padding: 0 }
li { display: grid; grid-column: 1 / -1; grid-template-columns: subgrid; align-items: center; margin: 0 }
li span { display: block; min-width: 3px; height: 1.1rem; border-radius: 5px; background: var(--refill) }
li small { color: var(--muted-foreground) }
li b { font-size: 0.9rem }

@media (min-width: 44rem) {
  .figures { grid-template-columns: repeat(3, 1fr) }
}

@media (min-width: 60rem) {
  .charts { grid-template-columns: minmax(0, 1fr) calc((100% - 2rem) / 3) }
}
