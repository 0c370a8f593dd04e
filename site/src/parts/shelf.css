.shelf { display: flex; flex-direction: column }
ul { display: flex; flex: 1; flex-wrap: wrap; align-content: center; justify-content: center; gap: 1rem 0.25rem; margin: 0.75rem 0 0; padding: 0 }
li { display: flex; flex: 0 1 6rem; flex-direction: column; align-items: center; margin: 0; text-align: center; line-height: 1.25 }
li > :global(svg) { height: 8rem; width: auto; margin-bottom: 0.5rem }
small { font-size: 0.8rem; color: var(--muted-foreground) }

.vacancy { color: var(--muted-foreground) }
.vacancy div { width: 4rem; height: 6.2rem; margin: 1.7rem 0 0.6rem; border: 2px dashed; border-radius: 1.4rem; opacity: 0.45 }
