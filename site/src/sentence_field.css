.sentence-field {
  display: grid;
  grid-template-columns: minmax(0, 1fr) auto;
  gap: 0.25rem;
  align-items: baseline;
}

textarea,
.previews { grid-column: 1 / -1 }

textarea {
  width: 100%;
  min-height: 0;
  resize: none;
}

button.link {
  font-family: var(--font-sans);
  font-size: 0.78rem;
}

.previews {
  padding-left: 0.6rem;
  border-left: 2px solid var(--border);
  color: var(--muted-foreground);
  font-size: 0.85rem;
  overflow-wrap: anywhere;
}

.previews p { margin: 0 }
.example span { font-family: var(--font-report); font-size: 0.92rem }
.problem { color: var(--abnormal) }
.missing { color: var(--missing) }
