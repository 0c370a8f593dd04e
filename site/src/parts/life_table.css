.lives { --background: var(--card); margin-top: 0.75rem }
