.scale { display: flex; justify-content: space-between; gap: 0.75rem; margin-top: 0.5rem; font-size: 0.8125rem; color: var(--muted-foreground); white-space: nowrap }
.fit { text-align: center; white-space: normal; text-wrap: balance; color: var(--foreground) }
