.scale { display: flex; justify-content: space-between; gap: 0.75rem; margin-top: 0.5rem; font-size: 0.8125rem; color: var(--muted-foreground); white-space: nowrap }
.fit { text-align: center; white-space: normal; text-wrap: balance; color: var(--foreground) }

.progress {
  display: flex;
  flex-wrap: wrap;
  align-items: baseline;
  justify-content: space-between;
  gap: 0.25rem 1.5rem;
  padding: 0.8rem 1rem;
  border-radius: var(--radius);
  color: var(--primary-foreground);
  background: var(--primary);
}
.progress > p { margin: 0 }
.now { font-size: 1.15rem }

@media print { .progress { display: none } }
