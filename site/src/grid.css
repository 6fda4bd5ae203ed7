.week {
  display: grid;
  grid-template: ". days" auto "hours cells" minmax(0, 1fr) / auto minmax(0, 1fr);
  gap: 0.35rem 0.5rem;
  flex: 1;
  min-height: 32rem;
  user-select: none;
}

.days {
  grid-area: days;
  display: grid;
  grid-template-columns: repeat(var(--days), minmax(0, 1fr));
  text-align: center;
  font-size: 0.8rem;
  font-weight: 600;
}

.days small {
  display: block;
  color: var(--muted-foreground);
  font-size: 0.95em;
  font-weight: 400;
  line-height: 1.2;
}

.hours {
  grid-area: hours;
  display: grid;
  grid-auto-rows: 1fr;
  color: var(--muted-foreground);
  font-size: 0.7rem;
  font-variant-numeric: tabular-nums;
  line-height: 1;
  translate: 0 -0.5em;
}

/* The edge is a shadow, since a border would shift the pointer's coordinates. */
.cells {
  grid-area: cells;
  display: grid;
  grid-template: repeat(96, minmax(0, 1fr)) / repeat(var(--days), minmax(0, 1fr));
  contain: size;
  border-radius: 4px;
  box-shadow: 0 0 0 1px var(--border);
  background:
    linear-gradient(to left, var(--border) 1px, transparent 0) 0 0 / calc(100% / var(--days)) 100%,
    linear-gradient(to top, var(--secondary) 1px, transparent 0) 0 0 / 100% calc(100% / 24);
}

.placed {
  margin-right: 1px;
  font-size: 0.65rem;
  font-variant-numeric: tabular-nums;
  line-height: 1;
  pointer-events: none;
  print-color-adjust: exact;
}

.cells:focus-visible .cursor {
  z-index: 1;
  border-radius: 3px;
  outline: 2px dashed var(--foreground);
}

/* A phone's columns only have room for one word on each line. */
@media (width < 36rem) {
  .days { font-size: calc(0.8rem * 7 / var(--days)) }

  .days small { word-spacing: 100vw }
}
