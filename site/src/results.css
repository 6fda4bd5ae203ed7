.results {
  padding-inline: 1rem;
  border-left: 1px solid var(--border);
  background: var(--sidebar);
  overflow-wrap: anywhere;
}

.results > * { flex: none }

h3 {
  margin-top: 0.4rem;
  font-size: 0.95rem;
}

ol {
  display: grid;
  gap: 0.5rem;
  margin: 0;
  padding: 0;
  list-style: none;
}

.choice {
  display: grid;
  grid-template-columns: minmax(0, 1fr);
  gap: 0.7rem;
  width: 100%;
  padding: 0.7rem 0.8rem;
  border: 1px solid var(--border);
  border-radius: 0.7rem;
  background: var(--card);
  line-height: 1.35;
  text-align: start;
  white-space: normal;
  overflow-wrap: anywhere;
}

.choice:hover { border-color: var(--input) }

.pair {
  border-color: color-mix(in oklab, var(--pair) 45%, var(--card));
  background: color-mix(in oklab, var(--pair) 5%, var(--card));
}

.pair .tag { background: var(--pair) }

.choice[aria-pressed="true"] {
  border-color: var(--foreground);
  box-shadow: 0 0 0 1px var(--foreground);
}

.pin-bar {
  display: flex;
  justify-content: space-between;
  align-items: center;
  margin-bottom: 0.2rem;
}

.pin-note {
  margin: 0.35rem 0.8rem 0.2rem;
  font-size: 0.82rem;
  font-weight: 600;
  text-wrap: balance;
}

.set-aside .tag { background: var(--destructive) }

.session {
  display: grid;
  grid-template-columns: auto minmax(0, 1fr);
  align-items: center;
  gap: 0.15rem 0.55rem;
}

.session > :not(.tag) { grid-column: 2 }

.line {
  display: flex;
  justify-content: space-between;
  align-items: baseline;
  gap: 0.5rem;
  font-variant-numeric: tabular-nums;
}

.count, .names, .catch { font-size: 0.78rem }

.count, .catch { font-weight: 600 }

.catch { color: var(--destructive) }

.names span { color: var(--muted-foreground) }

.pips {
  display: flex;
  gap: 2px;
  height: 6px;
  margin-bottom: 0.15rem;
  overflow: hidden;
}

.pips i {
  flex: 1;
  border-radius: 3px;
}
