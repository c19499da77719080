.banner { display: flex; flex-wrap: wrap; gap: 0.5rem }

.progress {
  flex: 100 1 20rem;
  display: flex;
  flex-wrap: wrap;
  align-items: baseline;
  justify-content: space-between;
  gap: 0.25rem 1.5rem;
  padding: 0.8rem 1rem;
  border-radius: var(--radius);
  color: var(--primary-foreground);
  background: var(--primary);
}
.progress > p { margin: 0 }
.now { font-size: 1.15rem }

.presses { flex: 1 0 13rem; display: flex; gap: 0.5rem }
.presses > button { flex: 1; height: auto; min-height: 2.75rem }
