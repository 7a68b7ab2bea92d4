.take-all {
  display: flex;
  flex-wrap: wrap;
  align-items: center;
  gap: 0.4rem 0.75rem;
  margin-top: 1.5rem;
  color: var(--muted-foreground);
}

.take-all button { font-weight: 600; background: var(--card); border: 1px solid var(--ink) }
.take-all button:hover { background: var(--ink-tint) }

.batch { width: min(42rem, 100% - 1.5rem); max-width: none }
.batch h2 { margin: 0; font-size: 1.5rem; outline: none }
.batch ol { margin: 0.75rem 0 1rem; padding: 0; list-style: none; border-top: 1px solid var(--border) }
.batch li { margin: 0; padding: 0.5rem 0; border-bottom: 1px solid var(--border) }
.batch h3 { display: inline-block; margin-inline-end: 0.5rem; font-size: 1.02rem }
.batch small { display: inline-block }
.batch b { font-weight: 600 }
.batch li :global(.alert) { margin-top: 0.4rem }
.batch footer { display: flex; justify-content: end; gap: 0.5rem }
