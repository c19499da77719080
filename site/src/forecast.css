.forecast { margin: 0; min-height: 3.6rem; padding: 0.55rem 0.75rem; border-radius: var(--radius); font-size: 0.8125rem; background: var(--muted) }
