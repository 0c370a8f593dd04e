.callout {
  display: flex;
  gap: 0.6rem;
  padding: 1rem 1.25rem;
  border: 1px solid color-mix(in srgb, var(--tone) 45%, transparent);
  border-radius: 14px;
  background: color-mix(in srgb, var(--tone) 10%, var(--card));
}

.callout > :global(svg) { flex: none; margin-top: 0.15em; color: var(--tone) }
.callout p { max-width: none; margin: 0.15rem 0 0 }

.future-entries { max-width: none }
.unsaved { max-width: none; margin: 0; border-radius: 0 }
