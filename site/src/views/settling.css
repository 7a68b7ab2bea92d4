.settling { width: min(54rem, 100% - 1.5rem); max-width: none }
.settling h2 { margin: 0.2rem 0 0; font-size: 1.5rem }

.evidence {
  display: grid;
  grid-template-columns: 11fr 9fr;
  gap: 0.75rem 1.5rem;
  margin-block: 0.9rem 1.1rem;
}

.evidence > div { display: grid; align-content: start; gap: 0.2rem }
.evidence h3 { padding-bottom: 0.2rem; border-bottom: 1px solid var(--border); font-size: 1rem }

form { max-width: none }
.rulings { display: flex; flex-wrap: wrap; gap: 0.5rem }

.rulings label {
  display: flex;
  flex: 1 1 12rem;
  gap: 0.6rem;
  margin: 0;
  padding: 0.6rem 0.8rem;
  border: 1px solid var(--input);
  border-radius: var(--radius);
  cursor: pointer;
}

.rulings label:has(:checked) { border-color: var(--ink); box-shadow: inset 0 0 0 1px var(--ink) }
.rulings b { display: block; font-size: 1.15rem }

.effect {
  display: flex;
  flex-wrap: wrap;
  gap: 0.1rem 0.75rem;
  padding: 0.6rem 0.8rem;
  background: var(--muted);
}

.effect p:first-child { width: 100% }

@media (max-width: 48rem) {
  .evidence { grid-template-columns: 1fr }
}
