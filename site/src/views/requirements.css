.overview {
  display: grid;
  grid-template-columns: minmax(0, 19rem) minmax(0, 1fr);
  gap: 1.25rem 2.5rem;
  padding: 1.25rem 1.5rem 1rem;
  background: var(--card);
  border: 1px solid var(--border);
  border-top: 3px solid var(--ink);
}

.finding { display: flex; flex-direction: column; gap: 0.75rem; padding-top: 0.4rem }
.finding h2 { font-size: 2rem; line-height: 1.1 }
.finding.met h2 { color: var(--agreed) }
.grounds, .remains { font: 1.08rem/1.45 var(--font-heading) }
.remains { font-weight: 700 }
.in_doubt .remains { color: var(--urgent) }

.outlook { font-weight: 600 }
.outlook.met { color: var(--agreed) }
.outlook.assured { font-weight: 400 }
.outlook.in_doubt, .outlook.short { color: var(--urgent) }
.outlook.muted { color: var(--muted-foreground); font-weight: 400 }

.bar {
  display: block;
  position: relative;
  width: 100%;
  min-width: 6rem;
  height: 0.7rem;
  background: var(--muted);
}

.bar i { position: absolute; inset-block: 0; left: 0; transition: width 0.4s }
.bar .minimum { inset-block: -0.3rem }
.confirmed { background: var(--ink) }

.unresolved {
  background: repeating-linear-gradient(135deg, var(--pending) 0 2px, var(--pending-tint) 2px 5px);
}

i.minimum { width: 2px; background: var(--foreground); outline: 1px solid var(--card) }

.summary {
  float: left;
  width: 100%;
  font-size: 0.8rem;
  font-weight: 400;
  color: var(--muted-foreground);
}

.summary .bar { width: 12.5rem; margin-block: 0.4rem }

@media (max-width: 68rem) {
  .overview { grid-template-columns: minmax(0, 1fr); padding-inline: 1rem }
}

/* After a raise, the table has two more columns. */
@media (max-width: 78rem) {
  .overview.later-step { grid-template-columns: minmax(0, 1fr) }
}
