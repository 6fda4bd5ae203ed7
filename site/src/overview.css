header {
  display: flex;
  flex-wrap: wrap;
  justify-content: space-between;
  align-items: center;
  gap: 0.5rem 1rem;
}

.legend {
  display: flex;
  align-items: center;
  gap: 0.4rem;
  color: var(--muted-foreground);
  font-size: 0.75rem;
}

.legend span {
  width: 5rem;
  height: 0.55rem;
  border-radius: 1rem;
  background: linear-gradient(to right in oklch, var(--heat-low), var(--heat-high));
}

.heat {
  display: grid;
  place-content: center;
  background: color-mix(in oklch, var(--heat-high) var(--share), var(--heat-low));
}

.overlay { cursor: pointer }

/* On a person's week, the pointer goes through a number or letter to the grid. */
.overlay :global(.tag) { pointer-events: auto }

.empty { margin: auto }

/* The height is fixed, so that the grid doesn't move under the pointer as the words change. */
footer {
  display: flex;
  flex: none;
  align-items: center;
  gap: 0.75rem;
  height: 3.3rem;
}

.readout {
  display: grid;
  flex: 1;
  max-height: 100%;
  overflow-y: auto;
  font-size: 0.8rem;
  line-height: 1.35;
}

@media (width < 85rem) {
  footer { height: 4.4rem }
}

@media (width < 78rem) {
  footer {
    flex-wrap: wrap;
    align-content: start;
    height: 7.5rem;
  }

  .readout {
    flex-basis: 100%;
    max-height: 4.4rem;
  }
}

/* The buttons take two rows. */
@media (width < 30rem) {
  footer { height: 11rem }
}
