form {
  max-width: none;
  padding: 1.25rem clamp(1rem, 2vw, 1.5rem);
  background: var(--card);
  border: 1px solid var(--border);
}

header { display: flex; flex-wrap: wrap; align-items: center; gap: 0.5rem }
h2, h3 { margin-inline-end: auto }
h2 { font-size: 1.5rem }
h3 { font-size: 1.15rem }

.particulars {
  display: grid;
  grid-template-columns: repeat(auto-fit, minmax(13rem, 1fr));
  gap: 0.75rem 1.5rem;
}

.particulars label { margin: 0 }

.boxes {
  display: grid;
  grid-template-columns: repeat(auto-fit, minmax(min(26rem, 100%), 1fr));
  gap: 1.5rem;
}

.box { display: flex; flex-direction: column; gap: 0.35rem; min-width: 0 }

textarea {
  width: 100%;
  height: 20rem;
  max-height: none;
  field-sizing: fixed;
  font: 0.8rem/1.5 ui-monospace, Menlo, Consolas, "Liberation Mono", monospace;
  white-space: pre;
}

.tally { font-weight: 600 }

.problems {
  margin: 0;
  padding: 0.5rem 0.75rem;
  list-style: none;
  color: var(--urgent);
  background: var(--urgent-tint);
  overflow-wrap: anywhere;
}

footer { align-items: center }
footer p { margin-inline-end: auto; font-weight: 600 }
