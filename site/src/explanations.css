ol { display: grid; grid-template-columns: repeat(auto-fit, minmax(11rem, 1fr)); gap: 1.5rem; margin: 0; padding: 0; list-style: none }
li { display: grid; align-content: start; gap: 0.3rem; margin: 0; color: var(--muted-foreground) }
li :global(svg) { width: 1.5rem; height: 1.5rem; color: var(--primary-text) }
strong { color: var(--foreground) }
summary { color: var(--primary-text) }
