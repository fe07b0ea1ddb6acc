.names {
  display: grid;
  gap: 0.6rem;
  padding: 0.8rem 1rem;
}

.name-fields {
  display: grid;
  grid-auto-columns: minmax(0, 1fr);
  grid-auto-flow: column;
  gap: 0.5rem;
}

.names .row { --gap: 0.25rem 1rem }
.name-fields input { width: 100% }

.aside { padding-inline: 1rem }

.sentences {
  display: grid;
  gap: 0.8rem;
}

.placeholders {
  display: grid;
  grid-template-columns: auto 1fr;
  gap: 0.1rem 0.8rem;
  margin: 0;
  font-size: 0.82rem;
}

.placeholders dt {
  color: var(--primary-text);
  font-family: ui-monospace, monospace;
}

.placeholders dd {
  margin: 0;
  color: var(--muted-foreground);
}
