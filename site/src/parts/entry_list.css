h3 { margin: 1.25rem 0 0.25rem }
.entry { display: flex; margin-block: 0; align-items: center; gap: 0.75rem; width: calc(100% + 1rem); margin-inline: -0.5rem; padding: 0.45rem 0.5rem; border-radius: 10px; text-align: start }
.entry:hover { background: var(--muted) }
.entry > :global(svg) { flex: none; width: 0.9rem; color: var(--muted-foreground) }
.what { display: grid; flex: 1; min-width: 0; line-height: 1.3; overflow-wrap: anywhere }
b { font-weight: 600 }
small, .when { font-size: 0.85rem; color: var(--muted-foreground) }
