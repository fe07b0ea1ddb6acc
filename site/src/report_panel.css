.paper {
  padding: 1.1rem 1.4rem;
  font-family: var(--font-report);
  font-size: 1.06rem;
  line-height: 1.6;
  overflow-wrap: anywhere;
}

.paper p { margin: 0 0 0.7em }
.paper p:last-child { margin-bottom: 0 }

.nothing {
  color: var(--muted-foreground);
  font-style: italic;
}

.sentence {
  border-radius: 3px;
  box-decoration-break: clone;
  cursor: pointer;
  transition: background-color 0.15s;
}

.sentence:hover,
.sentence.selected { background: color-mix(in srgb, var(--mark) 13%, transparent) }

.sentence:not([data-mark="normal"]) { color: var(--mark) }

.sentence.gap[data-mark] {
  padding: 0.05em 0.25em;
  background: color-mix(in srgb, var(--missing) 14%, transparent);
  color: var(--missing);
  font-family: var(--font-sans);
  font-size: 0.85em;
}

.tally {
  color: var(--muted-foreground);
  font-size: 0.8rem;
}

.withdrawn {
  margin: 0;
  padding: 0;
  color: var(--muted-foreground);
  list-style: none;
  overflow-wrap: anywhere;
}

.withdrawn li { margin: 0.45rem 0 0 }

.withdrawn s {
  font-family: var(--font-report);
  text-decoration-color: color-mix(in srgb, var(--abnormal) 65%, transparent);
}

.withdrawn small {
  display: block;
  font-size: 0.78rem;
}

.hint {
  margin: -0.3rem 1.4rem 0.8rem;
  color: var(--muted-foreground);
  font-size: 0.78rem;
}
