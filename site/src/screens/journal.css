.journal { display: grid; grid-template-columns: minmax(0, 1fr); align-items: start; gap: 1rem }
h3 { margin: 1.25rem 0 0.5rem }

@media (min-width: 60rem) {
  .journal { grid-template-columns: 1fr 1fr }
}

@media (min-width: 60rem) and (min-height: 48rem) {
  .journal > section:first-child { position: sticky; top: 4.25rem }
}
