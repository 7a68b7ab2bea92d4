@import "stet/look";

@palette { color: #1f3a5f; gray: warm }

:root {
  --radius: 4px;
  --font-heading: Charter, "Iowan Old Style", Georgia, "Liberation Serif", serif;
  --desk: light-dark(#f4f1ea, #141311);
  --ink: light-dark(#1f3a5f, #9dbbe4);
  --ink-tint: light-dark(#ebf0f8, #1a2230);
  --agreed: light-dark(#22633f, #7fcb9d);
  --agreed-tint: light-dark(#edf5ef, #18261e);
  --pending: light-dark(#c98a1b, #c99a45);
  --pending-tint: light-dark(#fcf5e3, #2b2415);
  --urgent: light-dark(#a23b14, #f3a07c);
  --urgent-tint: light-dark(#fcefe7, #30201a);
}

html, body { background: var(--desk) }
h1, h2, h3 { font-family: var(--font-heading); letter-spacing: 0 }
h1, h2, h3, h4, p { margin: 0 }

.page { max-width: 78rem; margin: 0 auto; padding: 1.25rem clamp(0.75rem, 3vw, 2rem) 3rem }

.masthead {
  display: flex;
  flex-wrap: wrap;
  align-items: end;
  justify-content: space-between;
  gap: 0.75rem;
  margin-bottom: 0.75rem;
}

.masthead h1 { font-size: 1.9rem; overflow-wrap: anywhere }
.masthead [role=tablist] { flex-wrap: wrap }
.history { display: flex; margin-inline-start: auto }

.eyebrow {
  font: 600 0.72rem var(--font-sans);
  letter-spacing: 0.08em;
  text-transform: uppercase;
  color: var(--muted-foreground);
}

/* The tables are ruled like a ledger. */
tr { --row-background: var(--card) }
thead th { background: var(--card) }
@media (min-width: 48rem), print { th, td { height: auto; padding-block: 0.35rem } }
.totaled tbody tr:last-child > * { font-weight: 700 }
.bar-cell { width: 32% }

@media (min-width: 48rem), print {
  .crowded tr > * + * { padding-inline: 0.75rem 0 }
  .crowded tr > :first-child { padding-inline-end: 0 }
  .crowded thead th, .crowded thead th * { white-space: normal }
  .crowded .bar-cell { width: 20% }
}

.heading {
  display: flex;
  flex-wrap: wrap;
  align-items: baseline;
  gap: 0.1rem 0.75rem;
  margin: 1.5rem 0 0.6rem;
}

.heading h2 { font-size: 1.3rem }
.heading p { color: var(--muted-foreground) }

.legend {
  display: flex;
  flex-wrap: wrap;
  gap: 0.25rem 1.25rem;
  margin-top: 0.6rem;
  font-size: 0.8rem;
  color: var(--muted-foreground);
}

.legend span { display: flex; align-items: center; gap: 0.4rem }
:where(.legend) i { width: 1.1rem; height: 0.7rem }

/* Toasts stay clear of the bar for ticked entries, which is along the bottom. */
.toasts { --toasts-inset: auto 1rem 5.5rem auto }

/* Stet moves the notices into an open dialog, to draw them over it. In a small window no corner is
   clear of it, so they're hidden until it closes. */
dialog[open] :is(.toasts, #notices) { display: none }

@page { margin: 0.8in }

@media print {
  html, body { background: none }
  .page { padding: 0 }
  .page:has(.statement) .masthead, .toasts { display: none }
}
