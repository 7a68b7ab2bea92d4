.caseload {
  padding: 1.25rem clamp(1rem, 2vw, 1.5rem);
  background: var(--card);
  border: 1px solid var(--border);
  overflow-wrap: anywhere;
}

header { display: flex; flex-wrap: wrap; align-items: center; gap: 0.5rem; margin-bottom: 1rem }
h2 { margin-inline-end: auto; font-size: 1.5rem }
.link { font-weight: 600; text-align: start; white-space: normal }
.has-calls { font-weight: 700; color: var(--urgent) }
