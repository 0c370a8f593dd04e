.log-buttons { container-type: inline-size }

/* Twelve columns make a row of four events and a row of three spells. */
.grid { display: grid; grid-template-columns: repeat(12, 1fr); gap: 0.5rem }

button {
  grid-column: span 3;
  flex-direction: column;
  gap: 0.35rem;
  height: auto;
  padding: 0.65rem 0.15rem;
  border: 1px solid var(--border);
  background: var(--card);
  border-radius: 14px;
  font-size: 0.8rem;
  white-space: normal;
}

button:hover { border-color: var(--muted-foreground) }
button:nth-child(n + 5) { grid-column: span 4 }

@container (min-width: 46rem) {
  .grid { grid-template-columns: repeat(7, 1fr) }
  button, button:nth-child(n + 5) { grid-column: auto; font-size: 0.92rem }
}
