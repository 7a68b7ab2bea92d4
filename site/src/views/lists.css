.paired { --tone: var(--agreed); --tint: var(--agreed-tint) }
.decided { --tone: var(--ink); --tint: var(--ink-tint) }
.open { --tone: var(--pending); --tint: var(--pending-tint) }
.deciding { --tone: var(--urgent); --tint: var(--urgent-tint) }

.segmented { margin-inline-start: auto }

.weeks { display: grid; grid-template-columns: repeat(auto-fill, minmax(2.6rem, 1fr)); gap: 3px }
.weeks button {
  padding: 0.3rem 0.2rem;
  border-bottom: 3px solid var(--tone);
  border-radius: 0;
  font-size: 0.72rem;
  line-height: 1.2;
  text-align: center;
  background: color-mix(in srgb, var(--tone) 16%, var(--card));

  /* This puts the day under the month. */
  word-spacing: 3rem;
}

.weeks .paired { background: var(--card) }
.weeks .deciding { color: var(--card); background: var(--urgent); font-weight: 700 }
.weeks button:hover { outline: 1px solid var(--tone) }
.legend i { background: var(--tone) }

.accounts, .matches li {
  display: grid;
  grid-template-columns: minmax(0, 6fr) 13.5rem minmax(0, 5fr);
}

.accounts {
  margin-top: 0.9rem;
  background: var(--card);
  border: 1px solid var(--border);
  border-bottom: 2px solid var(--ink);
}

.account {
  display: flex;
  flex-wrap: wrap;
  align-content: start;
  align-items: center;
  justify-content: space-between;
  gap: 0 0.75rem;
  padding: 0.6rem 0.9rem;
}

.account:last-child { grid-column: -2 }
.account h3 { font-size: 1.15rem }
.account dl { display: flex; margin: 0; font-variant-numeric: tabular-nums }
.account dl div { display: flex; flex-direction: column-reverse; text-align: end }
.account dt { margin: 0; font-size: 0.72rem; font-weight: 400; color: var(--muted-foreground) }
.account dd { margin: 0; font-weight: 700 }
.account .closed { flex-basis: 100%; font-size: 0.8rem; color: var(--muted-foreground) }
.account div + div dt { margin-inline-start: 0.5rem }

.account div + div dd::before {
  content: "+";
  margin-inline: 0.5rem;
  font-weight: 400;
  color: var(--muted-foreground);
}

.account dl div:nth-child(2) dd::before { content: "=" }

.matches { margin: 0; padding: 0; list-style: none; outline: none }

.matches li {
  margin: 0;
  background: var(--card);
  border: 1px solid var(--border);
  border-top: 0;
  scroll-margin-top: 5rem;
}

.entries { display: grid; grid-row: 1; align-content: center; padding: 0.45rem 0.4rem }
.logbook { grid-column: 1 }
.timesheets { grid-column: 3 }
.line { display: flex; align-items: start; gap: 0.5rem; padding: 0.15rem 0.5rem 0.15rem 2rem }
.pickable { margin: 0; padding-inline-start: 0.5rem; border-radius: var(--radius); cursor: pointer }
.pickable:hover { background: var(--muted) }
.pickable:has(:checked) { background: var(--ink-tint) }

.between {
  display: grid;
  grid-area: 1 / 2;
  place-content: center;
  margin-block: 0.4rem;
  padding: 0.3rem 0.5rem;
  border-inline: 3px solid var(--tone);
  text-align: center;
  background: var(--tint);
}

.between small { font-size: 0.75rem; color: var(--muted-foreground) }
.sums { font-size: 1.1rem; font-weight: 700; line-height: 1.3 }

.state {
  display: flex;
  flex-wrap: wrap;
  justify-content: center;
  align-items: baseline;
  gap: 0 0.5rem;
  font-size: 0.85rem;
}

.note {
  grid-column: 1 / -1;
  padding: 0.1rem 1rem 0.6rem;
  font-family: var(--font-heading);
  font-size: 0.98rem;
  text-align: center;
  overflow-wrap: anywhere;
}

@media (min-width: 56.01rem) {
  .accounts { position: sticky; top: 0; z-index: 1 }
}

@media (max-width: 56rem) {
  .accounts, .matches li { display: block }
  .matches li { margin-top: 0.6rem; scroll-margin-top: 0.5rem }
  .between { margin: 0; border-inline: 0; border-top: 3px solid var(--tone) }
  .entries::before { content: attr(aria-label); padding-inline: 0.5rem; font: 700 0.95rem var(--font-heading) }
}
