.print-bar, .statement { max-width: 52rem; margin-inline: auto }
.print-bar {
  display: flex;
  flex-wrap: wrap;
  justify-content: end;
  gap: 0.5rem;
  margin-block: 0.5rem 0.75rem;
}

.raises { display: flex; flex-basis: 100%; flex-wrap: wrap; gap: 0.4rem; margin: 0; padding: 0 }
.raises li { margin: 0; list-style: none }
.raises [aria-pressed=true] { border-color: var(--ink); background: var(--ink-tint); font-weight: 700 }

.statement {
  padding: clamp(1rem, 6vw, 4rem);
  border: 1px solid #ddd8cc;
  font: 1rem/1.45 var(--font-heading);
  color: #111;
  background: #fff;
  box-shadow: 0 2px 12px #0001;
  overflow-wrap: break-word;
}

header { padding-bottom: 0.9rem; border-bottom: 3px double #111; text-align: center }
h2 { margin-top: 0.3rem; font-size: 1.75rem }
h3 { margin: 1.4rem 0 0.4rem; font-size: 1.1rem; break-after: avoid }

.particulars { display: block; margin-block: 1rem 0 }
.particulars div { display: grid; grid-template-columns: 8rem 1fr }
dt, dd { margin: 0; font: inherit }
dt { color: #555 }

.sources, .closed { margin-top: 0.6rem }
ol { margin: 0; padding-inline-start: 1.6rem; list-style: lower-alpha }
li { margin-top: 0.4rem; break-inside: avoid }

footer {
  display: grid;
  grid-template-columns: 1fr 1fr;
  gap: 2.5rem;
  padding-top: 4rem;
  break-inside: avoid;
}

footer p { padding-top: 0.3rem; border-top: 1px solid #111 }
footer b { display: block }

@media print {
  .print-bar { display: none }
  .statement { max-width: none; padding: 0; border: 0; box-shadow: none; font-size: 11pt }
}
