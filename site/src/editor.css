.details {
  display: flex;
  flex-wrap: wrap;
  align-items: end;
  gap: 0.5rem 0.6rem;
}

.grows {
  flex: 1 1 7.5rem;
  min-width: 0;
}

.required { margin-bottom: 0.35rem }

.city, label:not(.required) {
  display: grid;
  gap: 0.25rem;
  margin: 0;
}

input:not([type="checkbox"]), .city :global(input) { margin: 0 }
