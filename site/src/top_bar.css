header {
  display: flex;
  flex-wrap: wrap;
  align-items: center;
  gap: 0.5rem 1rem;
  padding: 0.6rem 1rem;
  border-bottom: 1px solid var(--border);
}

h1 {
  display: flex;
  align-items: center;
  gap: 0.5rem;
  min-width: 15.25rem;
  margin: 0;
  font-size: 1.05rem;
}

h1 :global(svg) { color: var(--primary-text) }

label {
  display: flex;
  align-items: center;
  gap: 0.5rem;
  color: var(--muted-foreground);
  font-weight: 400;
  white-space: nowrap;
}

.title {
  flex: 1 1 7rem;
  width: auto;
  min-width: 0;
  font-weight: 600;
}

.buttons {
  display: flex;
  gap: 0.25rem;
}

@media (width < 48rem) {
  header { column-gap: 0.6rem }

  h1 { min-width: 0 }

  .title { flex-basis: 8rem }

  header > :global(#week) { flex-basis: 100% }

  label {
    display: grid;
    flex: 1 1 40%;
    gap: 0.1rem;
    font-size: 0.75rem;
  }

  .buttons {
    flex: 1;
    justify-content: space-between;
  }
}
