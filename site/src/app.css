.example-notice {
  display: flex;
  flex-wrap: wrap;
  align-items: center;
  justify-content: space-between;
  gap: 0.4rem 1rem;
  padding: 0.5rem 0.6rem 0.5rem 1rem;
  border-radius: 12px;
  font-size: 0.9rem;
  background: color-mix(in srgb, var(--busy) 18%, var(--card));
}
