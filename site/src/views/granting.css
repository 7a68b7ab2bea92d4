.offer { display: flex; flex-direction: column; align-items: start; gap: 0.4rem }
.offer ul { margin: 0; padding-inline-start: 1.2rem; font-weight: 600; color: var(--urgent) }
.offer li { margin: 0 }

.completed {
  padding: 1.5rem;
  background: var(--card);
  border: 1px solid var(--border);
  border-top: 3px solid var(--ink);
}

.completed h2 { margin-bottom: 0.5rem; font-size: 2rem; color: var(--agreed) }
