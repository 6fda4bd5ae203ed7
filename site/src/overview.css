header {
  display: flex;
  flex-wrap: wrap;
  justify-content: space-between;
  align-items: center;
  gap: 0.5rem 1rem;
}

.legend {
  display: flex;
  align-items: center;
  gap: 0.4rem;
  color: var(--muted-foreground);
  font-size: 0.75rem;
}

.legend span {
  width: 5rem;
  height: 0.55rem;
  border-radius: 1rem;
  background: linear-gradient(to right in oklch, var(--heat-low), var(--heat-high));
}

.heat {
  display: grid;
  place-content: center;
  background: color-mix(in oklch, var(--heat-high) var(--share), var(--heat-low));
  color: light-dark(#062722, #fff);
}

.heat.strong { color: light-dark(#fff, #04201b) }
