ol, ul { margin: 0; padding: 0; list-style: none }
li { margin: 0 }

dl { display: flex; margin: 0; text-align: end }
dl div { min-width: 3.4rem }
dt { margin: 0; font-size: 0.72rem; font-weight: 400; color: var(--muted-foreground) }

dd {
  margin: 0;
  font-size: 1.05rem;
  font-weight: 700;
  line-height: 1.2;
  font-variant-numeric: tabular-nums;
}

.calls ol {
  display: grid;
  grid-template-columns: repeat(auto-fill, minmax(min(20rem, 100%), 1fr));
  gap: 1rem;
}

.calls li {
  display: flex;
  flex-direction: column;
  gap: 0.6rem;
  padding: 1rem 1.1rem;
  background: var(--card);
  border: 1px solid var(--border);
  border-top: 3px solid var(--urgent);
}

.calls li header {
  display: flex;
  align-items: end;
  justify-content: space-between;
  margin-top: -1.1rem;
}

.calls h3 { font-size: 1.25rem }

.decides {
  display: flex;
  flex-wrap: wrap;
  align-items: baseline;
  gap: 0.35rem;
  font-size: 0.8rem;
  color: var(--muted-foreground);
}

.decides span {
  padding: 0.1rem 0.45rem;
  border-radius: var(--radius);
  font-weight: 600;
  color: var(--urgent);
  background: var(--urgent-tint);
}

.question {
  display: flex;
  flex: 1;
  gap: 0.5rem;
  padding-top: 0.6rem;
  border-top: 1px solid var(--border);
  font-weight: 600;
}

.question :global(svg) { flex: none; margin-top: 0.15rem; color: var(--urgent) }

.routine {
  display: grid;
  grid-template-columns: repeat(auto-fit, minmax(min(32rem, 100%), 1fr));
  gap: 0 1rem;
}

.routine ul { background: var(--card); border: 1px solid var(--border) }

.routine li {
  display: flex;
  flex-wrap: wrap;
  align-items: center;
  gap: 0.4rem 0.9rem;
  padding: 0.6rem 1rem;
}

.routine li + li { border-top: 1px solid var(--border) }
.routine li > div:first-child { flex: 1 1 15rem; min-width: 0 }
.routine h3 { display: inline-block; margin-inline-end: 0.5rem; font-size: 1.02rem }
.routine small { display: inline-block }
.routine .why { font-size: 0.82rem; color: var(--muted-foreground) }

.actions { display: flex; gap: 0.35rem }
