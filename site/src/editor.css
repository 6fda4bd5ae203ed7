.details {
  display: flex;
  flex-wrap: wrap;
  align-items: end;
  gap: 0.5rem 0.6rem;
}

.grows {
  flex: 1 1 7.5rem;
  min-width: 0;
}

.required { margin-bottom: 0.35rem }

.details > label:not(.required) { gap: 0.25rem }

.city { display: grid }

.city label { margin-bottom: 0.25rem }
