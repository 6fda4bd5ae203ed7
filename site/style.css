@import "stet/look";

@palette { color: #0b7568; gray: warm }

/* This sheet has the colors and the page's frame. Each view's own rules are beside it, in src/. */
:root {
  --heat-low: light-dark(#f5f8dc, #1b2230);
  --heat-high: light-dark(#00a99d, #0b8459);
  --free: light-dark(#7fd3ae, #1c7a5b);
  --if-needed: repeating-linear-gradient(135deg, light-dark(#fbe7ad, #5c4716) 0 4px, light-dark(#f6d680, #73591b) 4px 8px);
  --pair: light-dark(#6d35d6, #c5a8ff);
}

.app {
  display: grid;
  grid-template: auto minmax(0, 1fr) / minmax(0, 1fr);
  height: 100dvh;
}

main {
  display: grid;
  grid-template: minmax(0, 1fr) / 16rem minmax(0, 1fr) 22rem;
}

main > section {
  position: relative;
  display: flex;
  flex-direction: column;
  gap: 0.75rem;
  padding: 1rem 1.25rem;
  overflow-y: auto;
}

h2, h3, p { margin: 0 }

h2 { font-size: 1.05rem }

hgroup p { font-size: 0.82rem }

.mark-free { background: var(--free) }

.mark-if_needed { background: var(--if-needed) }

.mark-busy { background: var(--accent) }

/* The number or letter that ties a suggestion to its place on the grid. */
.tag {
  display: grid;
  place-content: center;
  min-width: 1.2rem;
  height: 1.2rem;
  border-radius: 1rem;
  background: var(--foreground);
  color: var(--background);
  font-size: 0.7rem;
  font-weight: 700;
}

/* In a narrow window the people become a strip along the top, and the whole page scrolls. */
@media (width < 70rem) {
  .app { height: auto }

  main { grid-template: auto / minmax(0, 1fr) 20rem }

  main > .stage {
    align-self: start;
    min-height: 50rem;
    overflow: visible;
  }
}

@media (width < 48rem) {
  main { grid-template: auto / minmax(0, 1fr) }

  main > .stage { padding-inline: 0.75rem }

  main > .stage:has(.empty) { min-height: 0 }
}
