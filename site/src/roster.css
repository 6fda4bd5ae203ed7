.roster {
  gap: 0.4rem;
  padding: 0.6rem 0.5rem;
  border-right: 1px solid var(--border);
  background: var(--sidebar);
}

ul {
  margin: 0;
  padding: 0;
  list-style: none;
  overflow-y: auto;
}

.entry {
  display: flex;
  align-items: center;
  justify-content: start;
  gap: 0.6rem;
  width: 100%;
  padding: 0.4rem 0.5rem;
  border-radius: var(--radius);
  outline-offset: -2px;
  line-height: 1.3;
  text-align: start;
  white-space: nowrap;
}

.entry:hover { background: var(--secondary) }

.entry[aria-current="true"] {
  background: var(--selected);
  box-shadow: inset 0 0 0 1px color-mix(in oklab, var(--primary) 40%, transparent);
}

.everyone {
  flex: none;
  padding-block: 0.6rem;
}

.everyone :global(svg) {
  width: 2rem;
  color: var(--primary-text);
}

form {
  display: flex;
  flex-flow: row nowrap;
  gap: 0.4rem;
  padding: 0.25rem 0.5rem;
}

input { min-width: 0 }

.about { display: grid }

.who {
  display: flex;
  align-items: baseline;
  gap: 0.35rem;
  min-width: 0;
}

b, small {
  overflow: hidden;
  text-overflow: ellipsis;
}

small {
  color: var(--muted-foreground);
  font-size: 0.75rem;
}

.star :global(svg) {
  width: 0.75rem;
  height: 0.75rem;
  color: var(--warning-mark);
  fill: currentColor;
}

.answer {
  display: inline-block;
  padding-inline: 0.4rem;
  border-radius: 4px;
  font-variant-numeric: tabular-nums;
}

.answer:not(.mark-busy) { color: var(--foreground) }

.example {
  display: flex;
  justify-content: space-between;
  align-items: center;
  margin-top: auto;
  padding: 0.25rem 0.5rem;
}

/* Two offsets and a total don't fit on one line of the sidebar. */
@media (width >= 70rem) {
  .detail { white-space: normal }
}

@media (width < 70rem) {
  .roster {
    grid-column: 1 / -1;
    display: grid;
    grid-template-columns: auto minmax(0, 1fr);
    border-right: 0;
    border-bottom: 1px solid var(--border);
  }

  ul {
    display: flex;
    overflow-x: auto;
  }

  li {
    flex: none;
    max-width: 22rem;
  }

  .everyone small, .everyone :global(svg) { display: none }

  form, .alert, .example { grid-column: 1 / -1 }
}
