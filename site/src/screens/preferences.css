.preferences { display: grid; grid-template-columns: minmax(0, 1fr); align-items: start; gap: 1rem }

@media (min-width: 60rem) {
  .preferences { grid-template-columns: 3fr 2fr }
}
