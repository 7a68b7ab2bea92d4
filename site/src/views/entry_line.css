.entry {
  display: flex;
  flex: 1;
  align-items: baseline;
  gap: 0 0.6rem;
  min-width: 0;
  font-weight: 400;
}

.when { flex: none; min-width: 5.2rem; font-size: 0.82rem; color: var(--muted-foreground) }
.what { flex: 1; min-width: 0; overflow-wrap: anywhere }
.what small { display: inline-block }
.hours { font-weight: 600; font-variant-numeric: tabular-nums; white-space: nowrap }
small { font-size: 0.78rem; font-weight: 400; color: var(--muted-foreground) }
